# Notes

## Open questions
None.

## Rules that must always hold
1. A recovered controller repeats, in the same order, every choice on which a survivor depends.
2. No outside action is released until its whole history can survive the stated number of crashes.
3. No message from an abandoned run enters anyone's history.
4. A crash never makes a device act twice, skip an action, or act on a history that's then changed.
5. While failures stay within the limit, every controller recovers and every passenger is picked up.
6. Past the limit, controllers stop rather than guess, so rules 1 to 4 still hold.
7. Controllers that are down, or that keep restarting, hold up nothing between running controllers
   whose frames can get through. A message from one of them reaches another. As long as F + 1 are
   running, counting itself, so that its records can become safe, each gets out its checkpoints and
   the actions that its program has asked for since its last restart. F is the stated number of
   crashes. This needs no new reading to set things going, and holds whichever restarts each has
   heard of, with or without `--short-counts`.
8. When nothing is left to do, the controllers fall silent.
9. A controller that's rebuilt from a checkpoint is in the state that a replay of its whole history
   would give, and still owes each action and message that was outstanding.
10. No written checkpoint rests on a choice that's later abandoned.
11. Nothing is forgotten that a recovery within the limit could still need.
12. With checkpoints, nothing in a controller's memory or flash grows with the length of the run,
    apart from counters, as long as crashed controllers come back.
13. Each checkpoint is written once, in order, as soon as every choice behind it is safe. That needs
    no further input, and holds up no input or action. A finished run has written them all.
14. Without `--short-counts`, every frame has every restart count. With it, a frame spends no bytes
    on them until its sender knows of a restart. Once two controllers have heard the same counts
    from each other, their frames spend only a few, whatever the number of landings or of
    controllers that have restarted.
15. Short counts never make a stale frame pass for a current one, or a current one for stale.
    They're read from the frame's bytes and the receiver's memory alone, and need no write to flash.

## Other rules
- Controllers fail only by crashing. In the command they always restart, and a frame may be any
  size.
- A failure lasts from the crash until the controller has pooled the records. A crash during the
  replay is a new failure.
- A replay may wait for a sender that's down, since only its sender keeps a message. The controller
  has pooled the records, so it counts as running.
- Flash may hold a restart count and one checkpoint. It never holds a write for each event. Without
  checkpoints, a replay starts from power-on, and memory and the time that a recovery takes grow
  with the history.
- With checkpoints, the time that a run takes to simulate grows in proportion to its length once the
  answers have stopped growing. In a tall building, that's well after the first checkpoints.
- A write to flash is instant and whole, and a checkpoint replaces the last one. A crash loses any
  that's unwritten, and the controller takes it again when it reaches that choice.
- Like an action, a checkpoint waits for every record that its controller had when it took it. In a
  replay, that's all that it pooled. The actions before it are safe by then, and are carried out
  first, so flash never has to hold one.
- A checkpoint has the program's state, the controller's counts, and the messages that it had sent
  and still keeps for resending.
- A restart from a checkpoint is a failure like any other, and pools and halts in the same way.
- No frame is sent just to tell of a checkpoint. The news rides on records, on receipts for messages
  and on answers, so a peer keeps what's needless until it next gets one of those.
- After a restart from a checkpoint, the choices that are got back or replayed count only the later
  ones. A replay's lines keep their numbers in the whole history.
- The "Most" rows look at a controller's memory after each frame or reading that it handles, and
  before it writes a checkpoint. They don't count what's in flash.
- "Most records held" counts every position in each history, from the first that isn't forgotten to
  the last that's known. That includes the empty place of a record that became safe elsewhere.
  "Most messages kept" counts those that a controller has sent, and not those that it has received.
- Records that are sent ahead of a checkpoint count as sent ahead of actions. The bytes "for
  checkpoints" are the counts of what can be forgotten, on whichever frame they ride.
- Devices skip an action number that they've already carried out.
- A frame is stale if it missed a restart of its own sender or receiver. An answer is stale if it
  missed anyone's.
- A recovery waits for every controller's answer. No controller is ever declared dead. So one that
  keeps restarting can hold up another's recovery, as one that stays down does.
- A controller with blank flash can't take another's place in a running group.
- Detecting damaged frames is the link's job. Frames have no checksum, and the byte counts include
  none.
- A halt is permanent, and ends the run at once. If failures go past `--tolerate` but one of the
  controllers finishes pooling before it hears of that, the run may go on.
- A button press is lost if its landing is down or recovering, or if it crashes and no survivor
  has heard of the press. Its lamp hasn't lit then, so the passenger presses again each second.
- A choice that was replayed can still be abandoned by a later recovery, if it never became safe and
  all who held it have crashed since.
- After a replay, the car and the door read their position sensors again, which is a new choice.
- An address is one byte, so there are at most 254 landings.
- There are exactly `--crashes` crashes, unless the run halts. They come in bursts of `--overlap`,
  and one that would exceed that waits. Any that are left when the elevator comes to rest happen
  then.
- A frame takes 1 to 10 ms, but 3% take up to 500 ms and 2% arrive twice. A controller is down for
  100 to 300 ms.
- Bytes are counted as they're sent, even if they're lost.
- With `--short-counts`, each new restart makes a controller send all of its counts again, to each
  peer until that peer's frames show that it has the same ones. A crash makes it forget who has.
  Zeros are left out where that's shorter. No frame is sent just to agree on the counts.
- What stands in for the counts takes 2 bytes, and counts under restart counts. Frames may be any
  age, so its numbers never wrap: one takes another byte from the group's 512th restart, and the
  other from the receiver's 128th.
- A short frame for a controller that has restarted since is stale, and tells it of no restart.
- A frame that only tells a peer of restarts that it missed is all extra, under restart counts.
- A message that's resent, for a replay or after a loss, counts under messages, and not as extra.
- A replay that a crash or a halt cuts short is printed as far as it got, and its choices count as
  replayed.
