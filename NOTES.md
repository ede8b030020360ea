# Notes

## Open questions
- **When does a failure end?** SPEC.md doesn't say. Here it lasts from the crash until the
  controller has pooled the records, since until then it's no use as a holder. A crash during the
  replay is a new failure.
- **May a controller use flash at all?** Here it writes one number each time that it restarts: how
  often it has. Nothing else is stored, so there are no checkpoints. A replay starts from power-on,
  and memory grows with the history, as does the time that a recovery takes.
- **Who stops a replay from moving the car again?** Here each controller numbers its outside
  actions, and its devices skip a number that they've already carried out. A crashed controller
  can't know by itself whether its last action got out.
- **Must the rest go on while a controller stays down?** Here every controller comes back, and two
  things wait for that. No other controller can recover without its answer. And if it restarted and
  crashed again before everyone had heard, those that heard ignore those that didn't, whose actions
  can be held until it's back. Replying to a stale frame with the news would end the second wait.
  The first needs a way to declare a controller dead.
- **Can a controller be replaced by one with blank flash?** Here it can't. It would take itself for
  the original at power-on. Its peers would then drop its new messages as repeats, without a word,
  or panic on records that differ from the old ones. A replacement would have to be given a restart
  count above the old one's.
- **Does the real link detect damage?** Here frames have no checksum, and the byte counts include
  none. A damaged frame that still decodes is believed, or makes its receiver panic.
- **Are the messages that are resent for a replay extra bytes?** Here they count as messages. With
  `--passengers 3000 --loss 0`, 1,000 crashes raise that row from 63 KB to 1.5 MB, beside 41 MB of
  extra bytes.

## Rules that must always hold
1. A recovered controller repeats, in the same order, every choice on which a survivor depends.
2. No outside action is released until its whole history can survive the stated number of crashes.
3. No message from an abandoned run enters anyone's history.
4. A crash never makes a device act twice, skip an action, or act on a history that's then changed.
5. While failures stay within the limit, every controller recovers and every passenger is picked up.
6. Past the limit, controllers stop rather than guess, so rules 1 to 4 still hold.

## Other rules
- Controllers fail only by crashing, and always restart. The network never damages a frame, and a
  frame may be any size.
- A recovery needs an answer from every controller, so it waits for any that are down.
- A halt is permanent, and ends the run at once. If failures go past `--tolerate` but one of the
  controllers finishes pooling before it hears of that, the run may go on.
- A button press is lost if its landing is down or recovering, or if it crashes and no survivor
  has heard of the press. Its lamp hasn't lit then, so the passenger presses again each second.
- A choice that was replayed can still be abandoned by a later recovery, if it never became safe and
  all who held it have crashed since.
- After a replay, the car and the door read their position sensors again, which is a new choice.
- An address is one byte, so there are at most 254 landings.
- There are exactly `--crashes` crashes, unless the run halts. They come in bursts of `--overlap`,
  and one that would exceed that waits. Any that are left when the elevator comes to rest happen
  then.
- A frame takes 1 to 10 ms, but 3% take up to 500 ms and 2% arrive twice. A controller is down for
  100 to 300 ms.
- Bytes are counted as they're sent, even if they're lost. A message that's sent again, after a loss
  or for a replay, counts under messages and not as extra.
- A replay that a crash or a halt cuts short is printed as far as it got, and its choices count as
  replayed.
