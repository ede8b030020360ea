A car, a door and 2 landings, built to survive 2 failures at once. Seed 5.

   0.016s  landing 1 acts: lamp on at floor 1
   0.022s  door acts: open the door at floor 1
   1.038s  door acts: close the door at floor 1
   1.043s  landing 1 acts: lamp off at floor 1
   3.225s  landing 2 acts: lamp on at floor 2
   3.255s  car acts: drive to floor 2
   4.267s  door acts: open the door at floor 2
   5.300s  door acts: close the door at floor 2
   5.310s  landing 2 acts: lamp off at floor 2
   7.300s  door crashes
   7.463s  door restarts, and asks for everyone's records
   7.500s  door gets back 5 choices, and abandons 1 that no survivor knew of
   7.500s  door has replayed 5 choices
             1. from car: let passengers in at floor 1
             2. sensed: door open at floor 1
             3. sensed: door shut at floor 1
             4. from car: let passengers in at floor 2
             5. sensed: door open at floor 2

Passengers                                2
  picked up                               2
Outside actions                           9
Choices made                             16
  replayed                                5
  abandoned                               1
Crashes                                   1
  most failed at once                     1
  replays completed                       1
Writes to flash                           1
Frames sent                              65
  lost                                    3
Bytes of messages and their receipts    101
Extra bytes carried                   1,055
  records attached to messages          140
  records sent ahead of actions         431
  restart counts                        260
  pooling after crashes                 224

Every controller is running, and no rule was broken.
