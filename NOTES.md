# Notes

## Open questions
- **May a replay wait for a sender that's down?** Here it does. Only its sender keeps a message, so
  if that one answers a restarted controller and dies before its resent messages arrive, the replay
  stops there until it's back. The controller has pooled the records, so it counts as running, but
  its program can't ask for its next action. So rule 7 covers the actions that a program has asked
  for since its last restart. Ending this wait would take the messages' words in the records or the
  answers, which would change the byte counts of runs that have no stale frame.

## Rules that must always hold
1. A recovered controller repeats, in the same order, every choice on which a survivor depends.
2. No outside action is released until its whole history can survive the stated number of crashes.
3. No message from an abandoned run enters anyone's history.
4. A crash never makes a device act twice, skip an action, or act on a history that's then changed.
5. While failures stay within the limit, every controller recovers and every passenger is picked up.
6. Past the limit, controllers stop rather than guess, so rules 1 to 4 still hold.
7. Controllers that are down hold up no running controller's action, as long as F + 1 are running,
   counting itself, and their frames can get through. F is the stated number of crashes.
8. A message from one running controller reaches another that's running. This and rule 7 hold
   whichever restarts each has heard of, and need no new reading to set things going.
9. When nothing is left to do, the controllers fall silent.

## Other rules
- Controllers fail only by crashing. In the command they always restart, and a frame may be any
  size.
- A failure lasts from the crash until the controller has pooled the records. A crash during the
  replay is a new failure.
- Flash may hold a restart count. It never holds a write for each event. So a replay starts from
  power-on, and memory and the time that a recovery takes grow with the history.
- Devices skip an action number that they've already carried out.
- A recovery waits for every controller's answer. No controller is ever declared dead.
- A controller with blank flash can't take another's place in a running group.
- Detecting damaged frames is the link's job. Frames have no checksum, and the byte counts include
  none.
- A halt is permanent, and ends the run at once. If failures go past `--tolerate` but one of the
  controllers finishes pooling before it hears of that, the run may go on.
- A button press is lost if its landing is down or recovering, or if it crashes and no survivor
  has heard of the press. Its lamp hasn't lit then, so the passenger presses again each second.
- A choice that was replayed can still be abandoned by a later recovery, if it never became safe and
  all who held it have crashed since.
- After a replay, the car and the door read their position sensors again, which is a new choice.
- An address is one byte, so there are at most 254 landings.
- There are exactly `--crashes` crashes, unless the run halts. They come in bursts of `--overlap`,
  and one that would exceed that waits. Any that are left when the elevator comes to rest happen
  then.
- A frame takes 1 to 10 ms, but 3% take up to 500 ms and 2% arrive twice. A controller is down for
  100 to 300 ms.
- Bytes are counted as they're sent, even if they're lost.
- A frame that only tells a peer of restarts that it missed is all extra, under restart counts.
- A message that's resent, for a replay or after a loss, counts under messages, and not as extra.
- A replay that a crash or a halt cuts short is printed as far as it got, and its choices count as
  replayed.
