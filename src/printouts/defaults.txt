A car, a door and 4 landings, built to survive 2 failures at once. Seed 1.

   6.185s  car crashes
   6.193s  landing 4 crashes
   6.405s  landing 4 restarts, and asks for everyone's records
   6.430s  car restarts, and asks for everyone's records
   6.447s  landing 4 gets back 1 choice
   6.447s  landing 4 has replayed 1 choice
             1. sensed: button pressed at floor 4
   6.476s  car gets back 5 choices, and abandons 1 that no survivor knew of
   6.476s  car has replayed 5 choices
             1. from landing 2: call to floor 2
             2. sensed: car stopped at floor 2
             3. from landing 4: call to floor 4
             4. from landing 3: call to floor 3
             5. from door: clear to leave floor 2
  11.559s  door crashes
  11.578s  landing 1 crashes
  11.762s  landing 1 restarts, and asks for everyone's records
  11.805s  door restarts, and asks for everyone's records
  11.862s  landing 1 gets back 1 choice
  11.862s  landing 1 has replayed 1 choice
             1. sensed: button pressed at floor 1
  11.874s  door gets back 7 choices, and abandons 1 that no survivor knew of
  11.874s  door has replayed 7 choices
             1. from car: let passengers in at floor 2
             2. sensed: door open at floor 2
             3. sensed: door shut at floor 2
             4. from car: let passengers in at floor 4
             5. sensed: door open at floor 4
             6. sensed: door shut at floor 4
             7. from car: let passengers in at floor 3

Passengers                                6
  picked up                               6
Outside actions                          25
Choices made                             42
  replayed                               14
  abandoned                               2
Crashes                                   4
  most failed at once                     2
  replays completed                       4
Writes to flash                           4
Frames sent                             256
  lost                                   27
Bytes of messages and their receipts    290
Extra bytes carried                   5,159
  records attached to messages          364
  records sent ahead of actions       1,551
  restart counts                      1,536
  pooling after crashes               1,708

Every controller is running, and no rule was broken.
