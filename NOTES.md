# Notes

## Rules that must always hold
1. A recovered controller repeats, in the same order, every choice on which a survivor depends.
2. No outside action is released until its whole history can survive the stated number of crashes.
3. No message from an abandoned run enters anyone's history.
4. A crash never makes a device act twice, skip an action, or act on a history that's then changed.
5. While failures stay within the limit, every controller recovers and every passenger is picked up.
6. Past the limit, controllers stop rather than guess, so rules 1 to 4 still hold.
7. Controllers that are down, or that keep restarting, hold up nothing between running controllers
   whose frames can get through. A message from one running controller reaches another. As long as
   F + 1 are running, where F is the stated number of crashes, each of them gets out its checkpoints
   and the actions that its program has asked for since its last restart. This needs no new reading
   to set things going, and holds whichever restarts each has heard of, with or without
   `--short-counts`.
8. When nothing is left to do, the controllers fall silent.
9. A controller that's rebuilt from a checkpoint is in the state that a replay of its whole history
   would give, and still owes each action and message that was outstanding.
10. No written checkpoint rests on a choice that's later abandoned.
11. Nothing is forgotten that a recovery within the limit could still need.
12. With checkpoints, nothing in a controller's memory or flash grows with the length of the run,
    apart from counters, as long as crashed controllers come back.
13. Each checkpoint is written once, in order, as soon as every choice behind it is safe. That needs
    no further input, and holds up no input or action. A finished run has written them all.
14. Without `--short-counts`, every frame has every restart count. With it, a frame spends no bytes
    on them until its sender knows of a restart. Once two controllers have heard the same counts
    from each other, their frames spend only a few, whatever the number of landings or of
    controllers that have restarted.
15. Short counts never make a stale frame pass for a current one, or a current one for stale.
    They're read from the frame's bytes and the receiver's memory alone, and need no write to flash.

## Other rules
Failures and replays:
- Controllers fail only by crashing.
- A controller that has pooled the records counts as running, even while its replay waits for a
  sender that's down. So a crash during a replay is a new failure.
- A choice that was replayed can still be abandoned by a later recovery, if it never became safe and
  all who held it have crashed since.
- A halt is permanent, and ends the run at once. If failures go past `--tolerate` but one of the
  controllers finishes pooling before it hears of that, the run may go on.
- Devices skip an action number that they've already carried out.

Flash and checkpoints:
- Flash holds a restart count and at most one checkpoint, which the next one replaces. A checkpoint
  has the controller's counts as well as the program's state and the kept messages. Without one, a
  replay starts from power-on.
- A checkpoint that's taken in a replay waits for every record that was pooled. A crash loses any
  that's unwritten, and the controller takes it again when it reaches that choice.
- No frame is sent just to tell of a checkpoint, so a peer keeps what's needless until other traffic
  brings the news.

Short counts:
- No frame is sent just to agree on the counts.
- Frames may be any age, so the two numbers that stand in for the counts never wrap.
- A short frame for a controller that has restarted since tells it of no restart.

The simulation:
- An address is one byte, so there are at most 254 landings.
- There are exactly `--crashes` crashes, unless the run halts. They come in bursts of `--overlap`,
  and one that would exceed that waits. Any that are left when the elevator comes to rest happen
  then. A controller always restarts, after 100 to 300 ms.
- A frame may be any size. It takes 1 to 10 ms, but 3% take up to 500 ms and 2% arrive twice. A
  write to flash is instant.
- A button press is lost if its landing is down or recovering, or if it crashes and no survivor
  has heard of the press. Its lamp hasn't lit then, so the passenger presses again each second.
- After a replay, the car and the door read their position sensors again, which is a new choice.

What's printed:
- A replay that a crash or a halt cuts short is printed as far as it got.
- After a restart from a checkpoint, the choices that are got back or replayed count only the later
  ones. A replay's lines keep their numbers in the whole history.
- The "Most" rows look at a controller's memory after each frame or reading that it handles, and
  before it writes a checkpoint. They don't count what's in flash. In each history, the places for
  records run from the first that isn't forgotten to the last that's known.
