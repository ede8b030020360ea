# Rebuilding a lost controller

An elevator's controllers recover from crashes without writing their events to flash. Each records
the order in which it handled its inputs, and attaches those records to its traffic until enough
peers hold them. After a crash, the peers pool the records and resend the original messages, and the
controller replays them. This is known as causal message logging.

The command simulates a car, a door and a controller for each landing, on a network that loses,
repeats and reorders frames. It prints each replay and the extra bytes carried.

## Running it

    stet build
    tmp/main                                   # 4 landings, 4 crashes, 2 at once
    tmp/main --floors 2 --passengers 1 --crashes 2 --seed 3 --show actions
    tmp/main --floors 20 --passengers 500 --crashes 90 --tolerate 3 --show summary
    tmp/main --tolerate 1 --overlap 2          # more failures than it's built for
    tmp/main --help

Part of the second run:

       4.085s  door crashes
       4.246s  car crashes
       4.319s  door restarts, and asks for everyone's records
       4.355s  car restarts, and asks for everyone's records
       4.393s  door gets back 2 choices, and abandons 1 that no survivor knew of
       4.402s  car gets back 2 choices
       4.402s  car has replayed 2 choices
                 1. from landing 2: call to floor 2
                 2. sensed: car stopped at floor 2
    …
    Bytes of messages and their receipts   72
    Extra bytes carried                   740
      records attached to messages         56
      records sent ahead of actions       204
      restart counts                      208
      pooling after crashes               272

It exits with 0 if everyone recovered, 1 if a controller halted because failures went past
`--tolerate`, 2 for a wrong option, and 3 if a rule was broken, which would be a bug.

## The rules that a controller follows
They're in src/node.stet, and know nothing of elevators. F is the number given to `--tolerate`.

- **Record** each choice before acting on it: whose message came next, or what a sensor read.
- **Pass records along,** yours and other people's, with each message. Stop once they're *safe*,
  which means that F + 1 controllers hold them.
- **Hold each outside action** until all the records that you had at the time are safe. Send them to
  F peers at once, rather than wait for a message to carry them.
- **Put the restart counts on each frame,** and drop a frame whose sender hadn't heard of a restart
  that you know of. Stop counting the restarted peer as a holder, and resend its messages.
- **After a crash, ask everyone for all their records,** and ask again if you hear of another
  restart. Then replay your own, and keep the rest. If more than F have lost theirs, halt.

## What's proved
These are about one controller's steps, for every state and input on which the step doesn't panic:
- A controller takes a record to be safe only when it knows of F + 1 different holders, or when a
  peer says that it's safe.
- A message leaves with every record that isn't safe and that its receiver isn't known to hold. The
  receiver stores those records with it, unless the frame is stale.
- A requested action notes every record that's known at the time. The oldest action is released
  exactly when those that it noted are safe.
- A program's inputs follow its records in order, and it makes no new choice while one is left.
- A stale frame adds no message and no record, and makes nothing safe. A repeated frame adds no
  message twice.
- A roll call succeeds exactly when everyone has answered and at most F have lost their records. Any
  F + 1 holders then include one that hasn't.

## What's tested, or checked as it runs
That those steps add up to the rules in NOTES.md, across all of the controllers, isn't proved.
- **On every run,** a referee (src/audit.stet) keeps its own account of what caused what. It checks
  each replay, each message and each released action, and looks in the controllers' memories for the
  copies. The building refuses an unsafe or repeated command, and the run has to end with everyone
  picked up, unless it halts.
- **The tests** run the referee over 10,500 storms of crashes and arbitrarily late frames, within the
  limit and past it, and over 1,600 elevator runs. They also act out the known races by hand.
- The wire format, the byte counts and the elevator's own programs are only tested.
