# Rebuilding a lost controller

An elevator's controllers recover from crashes without writing their events to flash. Each records
the order in which it handled its inputs, and attaches those records to its traffic until enough
peers hold them. After a crash, the peers pool the records and resend the original messages, and the
controller replays them. This is known as causal message logging. With `--checkpoint N`, each
controller also saves its state after every N choices, so that it fits in a fixed memory. With
`--short-counts`, frames stop repeating the restart counts that their receivers have already.

The command simulates a car, a door and a controller for each landing, on a network that loses,
repeats and reorders frames. It prints each replay and the extra bytes carried.

## Running it

    stet build
    tmp/main                                   # 4 landings, 4 crashes, 2 at once
    tmp/main --floors 2 --passengers 1 --crashes 2 --seed 3 --show actions
    tmp/main --floors 20 --passengers 500 --crashes 90 --tolerate 3 --show summary
    tmp/main --tolerate 1 --overlap 2          # more failures than it's built for
    tmp/main --floors 8 --passengers 200000 --checkpoint 50 --show summary
    tmp/main --checkpoint 4 --show flash       # each board's checkpoints and restarts
    tmp/main --floors 254 --short-counts       # compare its restart counts row without the option
    tmp/main --help

Part of the second run:

       4.085s  door crashes
       4.246s  car crashes
       4.319s  door restarts, and asks for everyone's records
       4.355s  car restarts, and asks for everyone's records
       4.393s  door gets back 2 choices, and abandons 1 that no survivor knew of
       4.402s  car gets back 2 choices
       4.402s  car has replayed 2 choices
                 1. from landing 2: call to floor 2
                 2. sensed: car stopped at floor 2
    …
    Bytes of messages and their receipts   72
    Extra bytes carried                   740
      records attached to messages         56
      records sent ahead of actions       204
      restart counts                      208
      pooling after crashes               272

It exits with 0 if everyone recovered, 1 if a controller halted because failures went past
`--tolerate`, 2 for a wrong option, and 3 if a rule was broken, which would be a bug.

## The rules that a controller follows
They're in src/node.stet, and know nothing of elevators. F is the number given to `--tolerate`.

- **Record** each choice before acting on it: whose message came next, or what a sensor read.
- **Pass records along,** yours and other people's, with each message. Stop once they're *safe*,
  which means that F + 1 controllers hold them.
- **Hold each outside action** until all the records that you had at the time are safe. Send them to
  F peers at once, rather than wait for a message to carry them. If that isn't enough, try the next
  F, since some may be down.
- **Put the restart counts on each frame,** and drop it as *stale* if they show that you or its
  sender have restarted since. If it had messages or records, reply with your counts, so that the
  sender's next try gets through. Take a frame that has only missed other controllers' restarts, so
  that a board that keeps restarting holds up nobody.
- **Stop counting a restarted peer as a holder,** even if a late frame names it, and resend its
  messages.
- **After a crash, ask everyone for all their records,** and ask again if you hear of another
  restart. An answer is stale if it has missed any restart that you know of. Then replay your own
  records, and keep the rest. If more than F have lost theirs, halt.

With checkpoints (src/node_checkpoints.stet):
- **Take one after every N choices, and hold it as you would an action.** Write it to flash once its
  records are safe and the actions before it are out. It has the messages that you still keep.
- **Say what it makes needless.** Records carry the count of their owner's choices that are behind
  its written checkpoint, and receipts and answers carry the count of messages. Everyone forgets
  those when they hear.
- **After a crash, start from it.** Pool as usual, and replay only the later choices.

A controller then holds about N records for each controller, and keeps about N messages at most for
each peer. On 8 floors with `--checkpoint 50`, 200,000 passengers take at most 446 records and 186
messages. That counts the empty place that's kept for each record that became safe elsewhere. The
simulator's own memory still grows, since its referee forgets nothing.

With short counts (src/shorthand.stet and src/wire_frame.stet):
- **Send no counts until you know of a restart.** Spare bits in the frame's kind byte say so.
- **Then send a peer all of them, until it has sent you the same ones.** Leave out the zeros, if
  that's shorter.
- **From then on, send just their total and that peer's own count,** which take 2 bytes. Start over
  when you hear of another restart, or crash.
- **Read such a frame from your own memory.** It's stale if its count for you isn't your own.
  Otherwise you've had its counts in this run, and they've only grown. So remember what your total
  was when each count last changed: the frame has missed just the changes after its own total.

## What `--short-counts` saves
These are the bytes in the `restart counts` row, with `--passengers 200000 --checkpoint 50`.

| `--floors` | `--crashes` | Without it | A frame | With it | A frame |
|-:|-:|-:|-:|-:|-:|
| 20 | 60 | 29,630,128 | 22 | 2,782,701 | 2.1 |
| 254 | 0 | 42,089,984 | 256 | 0 | 0 |
| 254 | 60 | 59,153,408 | 256 | 2,639,173 | 11.4 |

In the first run, that's 47% of all the extra bytes. A tall building saves less than it might if
crashes are frequent, since each pair of controllers has to agree again after each restart, and many
pairs seldom talk. The 2 bytes become 3 after 511 restarts in all, and a controller that has itself
restarted 128 times is sent one more.

## Limits to know before you use real boards
- **A board that stays down stops every other board from recovering.** A restarted controller waits
  for an answer from all of the others, however long that takes, and none is ever declared dead. So
  while one board is dead, any other that crashes stays out of service too. So does one that's
  replaying, if it still needs a message from the dead board, since only the sender keeps a copy.
  Memory can grow meanwhile, even with checkpoints, as its messages wait for it. A board that keeps
  restarting can do all of this too.
- **You can't swap in a new board while the group is running.** With blank flash, it doesn't know
  how often the old one restarted, and takes itself for the original at first power-on. Nothing
  detects that. The others may silently drop its messages as repeats, or panic on records that
  differ from the old ones.
- **Your link has to detect damaged frames, and drop them.** Frames have no checksum, so a damaged
  one may be believed, or make its receiver panic. A dropped one is just sent again. The byte counts
  include no checksum, so add your link's to each frame.
- **A power cut to the whole building halts it,** even with checkpoints, since that's more than F
  failures at once. It stays halted until the whole group is started afresh.
- **Every board needs the same tolerance, and a program that repeats itself** when its inputs do.
  Nothing detects otherwise. One board with a smaller F can let another release an action whose
  history is then lost, and a replay that sends something else leaves its peers with the original.
- **Each write to flash must be whole and finished before the controller goes on,** and that
  includes the restart count. After a lost write, a board may hang in its replay, or panic.
  **Devices must keep their counts of actions through a power loss,** or a replay repeats old ones.
- **Your link has to split large frames.** An answer is one frame, with every record that its sender
  has. Without checkpoints, it grows with the history.
- **Retries never slow down, and the memory figures need a link that mostly works.** Nothing caps
  the choices that aren't safe yet. The run above that holds 446 records holds 3,000 with
  `--loss 99`, and a tall building at that loss sends tens of millions of frames.

## What's proved
**For the whole group** (src/guarantees.stet), of 2 to 256 controllers and any smaller F. The proofs
are about the real controllers' code, under every order of calls, checkpoints, crashes and restarts,
even with more than F failed. Any frame may be lost, or arrive at any later time and any number of
times, with its restart counts short or in full (src/free_run.stet).
- Each recovery gets back every choice on which a survivor depends, in its old place or behind its
  checkpoint. A running controller's own history has no gaps after that.
- Once an action can be released or a checkpoint is written, no recovery abandons a choice that led
  to it, whoever made that choice. Each one is behind its owner's written checkpoint, or else in
  enough memories to outlast F failures at once, counting those that have already failed.
- A controller restarts with the counts of choices, messages and actions that it had when it took
  its checkpoint, and the messages that it keeps are unchanged. Each of those actions has been
  released.
- A record is only forgotten if it's behind the checkpoint in its owner's flash, and a message only
  if it's behind the one in its receiver's. That goes for the messages in a checkpoint too.
- Each message that a controller has received was really sent, with those contents and in that
  order. Each record that it has is of a real choice. Neither depends on an abandoned choice.
- A controller only halts if more than F had failed at the same time.
- A frame that's accepted never disagrees with a record that its receiver has.
- With short counts, a receiver takes a frame for stale exactly when it is. It reads any other just
  as it was written, but that a count that it knows to be out of date may be read as lower. It never
  hears of a restart that the sender didn't know of.
- However often others restart, a frame from one controller's present run to another's is never
  taken for stale, unless it's an answer.

**For one controller's steps** (src/node.stet), with frames as they are before any shortening:
- A program gets its inputs in the recorded order, and each sender's messages in turn. No new choice
  is made until the recorded ones are used up. A running controller gives its program the next input
  as soon as it's asked and has it.
- Every frame has the restart counts that its sender knew when it wrote it, and true copies of
  records. A message comes with every record that isn't safe and that its receiver isn't known to
  hold.
- A peer that gets a restarted controller's question answers with every record that it has, and says
  whether it's running or has lost its records too.
- The asker stops pooling exactly when everyone has answered since it last heard of a restart. It
  then halts if more than F had lost their records, counting itself, and otherwise runs.
- A peer stops counting as a holder when its restart is heard of, and no frame that missed that
  restart makes it count again. A receipt that isn't stale makes its sender count as one.
- A stale frame adds no message and no record, and makes nothing safe. Any other frame's messages
  and records are stored. A repeated frame adds no message twice.
- A frame with messages, records or a question gets exactly one reply, even if it's stale, and the
  reply has the receiver's restart counts. No reply gets a reply. A controller learns of every
  restart that a frame tells of.
- An action or a checkpoint waits for every record that its controller had at the time. The oldest
  action can be released exactly when those are safe. The oldest checkpoint can be written exactly
  when they're safe and no action from before it is still held.
- A controller forgets the records and received messages behind its own checkpoint once it's
  written. It forgets a peer's records, and what it has sent, when an accepted frame says that it
  may.

**For short counts** (src/shorthand.stet):
- A frame has no counts exactly when its sender knew of no restart.
- Otherwise, it has just the two numbers exactly when its sender remembers getting the same counts
  from that peer. It remembers until it crashes, or hears of another restart.

**For the simulator** (src/cluster.stet): a restart adds one to the count in flash and starts from
the checkpoint there. A released action makes its device act only when it has the next number and
the referee has passed it. A measurement for the "Most" rows counts every position that isn't
forgotten, in each history and among the messages sent. When it's taken is only tested.

### Where the proofs stop
- They cover calls that return. That a controller never panics is only tested, though one that did
  would just be another crash to the proofs about the group.
- They say what never goes wrong. That a lost frame is sent again, that a message arrives, that a
  recovery finishes, that an action gets out, that each checkpoint is written and that the retries
  then stop are only tested. So is the rule that memory doesn't grow.
- They stop at the program. A replay only sends the same messages and asks for the same actions if
  the program repeats itself when its inputs do, and if its state was saved rightly with the
  checkpoint. Only the simulator's referee checks those two things. A real board wouldn't notice.
- They stop short of the bytes. That a frame is read back as it was written, short counts included,
  and how many bytes it takes, are only tested.
- They assume that no frame is forged or damaged, and that flash and each device's count of its
  actions survive a crash. Each write to flash has to be whole, and finished before the controller
  goes on. That the simulator drives the controllers in this way is only tested.

## What's tested, or checked as it runs
- **On every run,** a referee (src/audit.stet) keeps its own account of what caused what. It checks
  each replay, each message, each released action and each written checkpoint, and looks in the
  controllers' memories for the copies. It compares each restarted controller and its program with a
  replay from power-on. The building refuses an unsafe or repeated command, and the run has to end
  with everyone picked up and every checkpoint written, unless it halts.
- **The referee** isn't proved. Tests tell it of runs that break each rule, and sabotage a cluster
  to see that it's asked. It doesn't go back over what's behind a checkpoint, so its verdicts on
  2,000 random runs' recoveries are compared with a search of the whole run.
- **With checkpoints, time grows in proportion to a run's length,** once each controller has written
  one. test/soak.sh times short runs against long ones.
- **Every order** of frames, crashes and restarts is tried in the smallest groups, with the referee
  watching (src/every_order.tests). From each state, the group also has to come to rest once the
  network is calm, unless it went past the limit and halted.

  | Controllers | F | Readings | Crashes | Checkpoints | Retry timers |
  |-|-|-|-|-|-|
  | 2 | 1 | 1 | up to 2 | none, or after each choice | whenever one is set |
  | 2 | 1 | 2 | up to 1 | none | whenever one is set |
  | 2 | 1 | 2 | up to 1 | after each choice, or every other | only once it's calm |
  | 3 | 1 | 1 | up to 2 | none | only once it's calm |
  | 3 | 1 or 2 | 1 | up to 1 | none, or after each choice | only once it's calm |

  The first row is tried with short counts too, and so is the last, without checkpoints.
- **Larger groups** get 93,000 random storms of crashes and arbitrarily late frames, within the
  limit and past it, and 14,400 elevator runs, with and without checkpoints and short counts. Tests
  also act out the known races by hand.
- **Short counts** are compared with the sender's real ones on each frame of 1,800 more storms. With
  no crashes they cost nothing and change nothing else, and the first run in the table of savings
  has to stay under 5 bytes a frame.
- **Memory and flash stay small** with checkpoints, through 300 storms in a row, and memory does in
  the run with 200,000 passengers.
- **An action gets out** while some controllers stay down, as long as F + 1 are running. That's
  tried with every set of controllers down, in groups of up to 6.
- **It doesn't matter who has heard of which restart.** With retries alone, actions and checkpoints
  get out, messages between running controllers arrive, and then they only call on those that are
  down (src/progress.tests). That's tried with every way of hearing of two restarts in groups of up
  to 6, after 18,000 of the storms, and from each state in the table that has a controller down.
- **Boards that keep restarting hold up nobody who's running.** After 10,800 of the storms, the
  failed boards restart during each hop of the others' frames, and may recover and make choices
  before they die again. Messages, actions and checkpoints get through, with and without short
  counts, and the boards recover once they stay up. That's also tried with a clock, for a board that
  restarts every 100 ms, and frames that take up to 140 ms.
- The wire format, the byte counts and the elevator's own programs are only tested.

## Finding your way around the proofs
Each method of a controller is proved to keep to the steps in src/node_steps.stet, and to write only
frames that src/node_frames.stet allows. A free run notes each step in a timeline
(src/timeline.stet), which says what depends on what, and which choices still stand. The five files
of lemmas reason about that timeline and the checkpoints in flash. In them, to know that a record is
behind a checkpoint counts as holding it. A new public method that edits a `Node` needs a caller
in src/free_run.stet too.
