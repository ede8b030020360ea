# Rebuilding a lost controller

This program is for an embedded team that wants an elevator's controllers to recover from crashes
without writing every event to flash. It has the rules that each controller follows, and a command
that tries them on a simulated car, door and landings, whose network loses, repeats and reorders
frames. The command prints each recovery, and what the rules cost in extra bytes.

The method is known as causal message logging, and it rests on three ideas.
- A **choice** is a controller's decision of what to handle next: the next message from one of its
  peers, or a reading from a sensor. Nothing else about a controller is unpredictable, so the same
  choices in the same order bring it back to the same state. Its choices so far are its *history*.
- A **record** is a note of one choice. A controller attaches its records to the frames that it
  sends, and its peers keep them in memory. A record is *safe* once F + 1 controllers hold it, where
  F is the number of failures at once that the group is built to survive. An *outside action*, such
  as opening the door, waits until the records behind it are safe.
- To **pool** is to collect everyone's records after a crash. The restarted controller then
  *replays* its own choices, while its peers resend the original messages. A choice that no survivor
  knew of is *abandoned*, which does no harm, since nothing depends on it.

## Running it
Build it with `stet build`. This run has two landings, one passenger and two crashes, and it always
prints the same.

    $ tmp/main --floors 2 --passengers 1 --crashes 2 --seed 3
    A car, a door and 2 landings, built to survive 2 failures at once. Seed 3.

       4.085s  door crashes
       4.246s  car crashes
       4.319s  door restarts, and asks for everyone's records
       4.355s  car restarts, and asks for everyone's records
       4.393s  door gets back 2 choices, and abandons 1 that no survivor knew of
       4.402s  car gets back 2 choices
       4.402s  car has replayed 2 choices
                 1. from landing 2: call to floor 2
                 2. sensed: car stopped at floor 2
       4.405s  door has replayed 2 choices
                 1. from car: let passengers in at floor 2
                 2. sensed: door open at floor 2

    Passengers                              1
      picked up                             1
    Outside actions                         5
    Choices made                           10
      replayed                              4
      abandoned                             1
    Crashes                                 2
      most failed at once                   2
      replays completed                     2
    Writes to flash                         2
    Frames sent                            52
      lost                                  4
    Bytes of messages and their receipts   72
    Extra bytes carried                   740
      records attached to messages         56
      records sent ahead of actions       204
      restart counts                      208
      pooling after crashes               272

    Every controller is running, and no rule was broken.

The door and the car were down at the same time, and each got two choices back. The door had made a
third just before it crashed, which no survivor knew of.

| Row | What it counts |
|-|-|
| Passengers | The people who were to call the elevator. |
| picked up | Those whom it let in, which is all of them unless the run halts. |
| Outside actions | The commands that the lamps, the car and the door carried out. |
| Choices made | Every new choice, including those that were later abandoned. |
| replayed | The choices that were repeated after a crash, once for each replay, even one that was cut short. |
| abandoned | The choices that a recovery didn't get back. |
| Crashes | The times that a controller lost its memory. |
| most failed at once | The most failures that overlapped. A failure lasts from the crash until the controller has pooled the records. |
| replays completed | The replays that reached their end, with no crash or halt to cut them short. |
| Writes to flash | One for each restart, to save the count of restarts, and one for each checkpoint. |
| Frames sent | Every frame, including retries and replies. |
| lost | Those that the network dropped. Their bytes are still counted below. |
| Bytes of messages and their receipts | What a reliable link would send anyway. A message that's resent, for a replay or after a loss, counts here too. |
| Extra bytes carried | What recovery costs, which is the sum of the rows below it. |
| records attached to messages | The records that rode on messages, and the part of each receipt that confirms them. |
| records sent ahead of actions | The frames that only carried records because an action or a checkpoint was waiting, and their receipts. |
| restart counts | The counts of each controller's restarts, which frames carry so that old ones can be told apart, and the frames that only tell of restarts. |
| pooling after crashes | The questions that restarted controllers asked, and the answers. |

With `--checkpoint N`, each controller also saves its state in flash after every N choices, so that
it can forget what came before and fit in a fixed memory. The summary then has four more rows.

| Row | What it counts |
|-|-|
| checkpoints | The checkpoints that were written. |
| Most records held | The most places for records that one controller had in memory at once. That includes the empty place of a record that became safe without reaching it. |
| Most messages kept | The most sent messages that one controller kept at once, in case it had to resend them. |
| for checkpoints | The bytes that tell peers what they can forget, on whichever frame they ride. |

`--tolerate` sets F, and `--overlap` sets how many failures really overlap. `--short-counts` makes
frames leave out the restart counts that their receivers have already. `--help` lists every option,
and these runs show what they do.

    tmp/main --show actions                    # print each outside action too
    tmp/main --floors 20 --passengers 500 --crashes 90 --tolerate 3 --show summary
    tmp/main --tolerate 1 --overlap 2          # have more failures than it's built for
    tmp/main --checkpoint 4 --show flash       # list each board's checkpoints and restarts
    tmp/main --floors 254 --short-counts       # compare its restart counts row without the option

The command exits with 0 if everyone recovered, 1 if a controller halted because failures went past
`--tolerate`, 2 for a wrong option, and 3 if a rule was broken, which would be a bug.

### How long a run takes
A crash costs more to simulate as the answers to a restarted controller grow, since each has every
record that its sender holds. Without checkpoints, they grow for as long as the run lasts. With
checkpoints they level off, and only from then on is the time in proportion to the run's length. In
a tall building, that's well after the first checkpoints. With `--floors 254 --checkpoint 50` and
1,000 passengers for each crash, 400 crashes take about 13 s, 1,600 take about 82 s, and the cost of
a crash levels off near 3,200. The simulator's own memory always grows, since it forgets nothing.

## What's proved, and what's only tested
All three rules of the brief (SPEC.md) are proved for the controllers' real code.
1. **A recovered controller repeats every choice on which a survivor depends.** It's proved to get
   each one back in its old place, unless its checkpoint covers it, and to give them to its program
   in that order. That the recovery finishes is only tested.
2. **No outside action is released until its history can survive F crashes.** It's also proved that
   no later recovery abandons any of that history. That the action does get out is only tested.
3. **Messages from an abandoned run never enter the recovered history.** Each message that a
   controller has received is proved to have been sent, and to depend on no abandoned choice.

The proofs (src/guarantees.stet) cover groups of 2 to 256 controllers and any smaller F, under every
order of calls, checkpoints, crashes and restarts, even with more than F failed. Any frame may be
lost, or arrive at any later time and any number of times. They also show the following.
- A controller only halts if more than F had failed at the same time.
- A written checkpoint's history can survive as an action's can. A controller restarts with the
  counts and the kept messages that it had at its checkpoint, and nothing is forgotten that a
  restart would need.
- With short counts, a receiver takes a frame to be out of date exactly when it would without them.
- However often others restart, a frame is never dropped as out of date unless its own sender or
  receiver has restarted since, or it's an answer to a restarted controller's question.

The proofs assume that no frame is forged or damaged, that each write to flash is whole, and that
flash and the devices' counts of their actions survive a crash. These things are only tested:
- Work gets done. Messages arrive, recoveries finish, actions and checkpoints get out, and then the
  retries stop. Controllers that are down or keep restarting don't hold up the others' messages, or
  their actions while F + 1 are running.
- A controller never panics, and with checkpoints its memory doesn't grow.
- The elevator's programs do the same thing in a replay, and are saved rightly with a checkpoint.
- A frame's bytes are read back as they were written, and the summary's figures are right.
- The simulator drives the controllers in the way that the proofs assume.

A *referee* (src/audit.stet) watches every run of the command. It keeps its own account of what
caused what, and checks each replay, message, action and checkpoint. It isn't proved, so tests break
each rule to see that it objects. With it watching, other tests try every order of frames, crashes
and restarts in groups of 2 and 3, with up to two readings or two crashes. Larger groups get about
95,000 random storms of crashes and late frames, and 14,400 elevator runs.

## Limits to know before you use real boards
- **A board that stays down stops every other board from recovering.** A restarted controller waits
  for an answer from all of the others, however long that takes, and none is ever declared dead. So
  while one board is dead, any other that crashes stays out of service too. So does one that's
  replaying, if it still needs a message from the dead board, since only the sender keeps a copy.
  Memory can grow meanwhile, even with checkpoints, as its messages wait for it.
- **A board that keeps restarting may hold up another's recovery,** since each restart makes that
  one ask everyone again. It can also hold up a replay and let memory grow, as a dead board does.
- **A board needs more room for messages than "Most messages kept" says.** That row counts only the
  messages that it has sent. It also keeps those that it has received, until they're behind its own
  checkpoint.
- **You can't swap in a new board while the group is running.** With blank flash, it doesn't know
  how often the old one restarted, and takes itself for the original at first power-on. Nothing
  detects that. The others may silently drop its messages as repeats, or panic on records that
  differ from the old ones.
- **Your link has to detect damaged frames, and drop them.** Frames have no checksum, so a damaged
  one may be believed, or make its receiver panic. A dropped one is just sent again. The byte counts
  include no checksum, so add your link's to each frame.
- **A power cut to the whole building halts it,** even with checkpoints, since that's more than F
  failures at once. It stays halted until the whole group is started afresh.
- **Every board needs the same tolerance, and a program that repeats itself** when its inputs do.
  Nothing detects otherwise. One board with a smaller F can let another release an action whose
  history is then lost, and a replay that sends something else leaves its peers with the original.
- **Each write to flash must be whole and finished before the controller goes on,** and that
  includes the restart count. After a lost write, a board may hang in its replay, or panic.
  **Devices must keep their counts of actions through a power loss,** or a replay repeats old ones.
- **Your link has to split large frames.** An answer is one frame, with every record that its sender
  has. Without checkpoints, it grows with the history.
- **Retries never slow down, and the memory figures need a link that mostly works.** Nothing caps
  the choices that aren't safe yet. `--floors 8 --passengers 200000 --checkpoint 50` holds 446
  records, but 3,000 with `--loss 99`. A tall building at that loss sends tens of millions of
  frames.

## The rules that a controller follows
They're in src/node.stet, and know nothing of elevators.

- **Record** each choice before acting on it: whose message came next, or what a sensor read.
- **Pass records along,** yours and other people's, with each message. Stop once they're safe.
- **Hold each outside action** until all the records that you had at the time are safe. Send them to
  F peers at once, rather than wait for a message to carry them. If that isn't enough, try the next
  F, since some may be down.
- **Put the restart counts on each frame,** and drop it as *stale* if they show that you or its
  sender have restarted since. If it had messages or records, reply with your counts, so that the
  sender's next try gets through. Take a frame that has only missed other controllers' restarts, so
  that a board that keeps restarting holds up nobody who's running.
- **Stop counting a restarted peer as a holder,** even if a late frame names it, and resend its
  messages.
- **After a crash, ask everyone for all their records,** and ask again if you hear of another
  restart. An answer is stale if it has missed any restart that you know of. Then replay your own
  records, and keep the rest. If more than F have lost theirs, halt.

With checkpoints (src/node_checkpoints.stet):
- **Take one after every N choices, and hold it as you would an action.** Write it to flash once its
  records are safe and the actions before it are out. It has the messages that you still keep.
- **Say what it makes needless.** Records carry the count of their owner's choices that are behind
  its written checkpoint, and receipts and answers carry the count of messages. Everyone forgets
  those when they hear.
- **After a crash, start from it.** Pool as usual, and replay only the later choices.

A controller then holds about N records for each controller, and keeps about N sent messages at most
for each peer. On 8 floors with `--checkpoint 50`, 200,000 passengers take at most 446 records and
186 sent messages.

With short counts (src/shorthand.stet and src/wire_frame.stet):
- **Send no counts until you know of a restart.** Spare bits in the frame's kind byte say so.
- **Then send a peer all of them, until it has sent you the same ones.** Leave out the zeros, if
  that's shorter.
- **From then on, send just their total and that peer's own count,** which take 2 bytes. Start over
  when you hear of another restart, or crash.
- **Read such a frame from your own memory.** It's stale if its count for you isn't your own.
  Otherwise you've had its counts in this run, and they've only grown. So remember what your total
  was when each count last changed: the frame has missed just the changes after its own total.

## What `--short-counts` saves
These are the bytes in the `restart counts` row, with `--passengers 200000 --checkpoint 50`.

| `--floors` | `--crashes` | Without it | A frame | With it | A frame |
|-:|-:|-:|-:|-:|-:|
| 20 | 60 | 29,630,128 | 22 | 2,782,701 | 2.1 |
| 254 | 0 | 42,089,984 | 256 | 0 | 0 |
| 254 | 60 | 59,153,408 | 256 | 2,639,173 | 11.4 |

In the first run, that's 47% of all the extra bytes. A tall building saves less than it might if
crashes are frequent, since each pair of controllers has to agree again after each restart, and many
pairs seldom talk. The 2 bytes become 3 after 511 restarts in all, and a controller that has itself
restarted 128 times is sent one more.

## Finding your way around the code
src/node.stet has the rules, and each method's own claims are at its top. src/board.stet is all that
a real board has: its firmware, its flash and its memory. src/cluster.stet puts a group of boards
under the referee, and src/simulation.stet adds the building, the network and the clock.

Each method of a controller is proved to keep to the steps in src/node_steps.stet, and to write only
frames that src/node_frames.stet allows. The guarantees are about a *free run* (src/free_run.stet),
whose caller may do anything to the controllers in any order. It notes each step in a timeline
(src/timeline.stet), which says what depends on what, and which choices still stand. The five files
of lemmas reason about that timeline and the checkpoints in flash. In them, to know that a record is
behind a checkpoint counts as holding it. A new public method that edits a `Node` needs a caller
in src/free_run.stet too.

A module's tests are beside it. Those of whole groups are in src/every_order.tests, src/storm.tests,
src/progress.tests and src/restart_loops.tests. src/main.tests compares the command's output with
the files in src/printouts/, and the scripts in test/ run large settings on the built program.
`stet prove --thorough` checks the proofs, and `stet test --thorough --scripts` runs all the tests.
