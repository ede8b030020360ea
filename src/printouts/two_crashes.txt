A car, a door and 2 landings, built to survive 2 failures at once. Seed 3.

   0.013s  landing 2 acts: lamp on at floor 2
   0.016s  car acts: drive to floor 2
   1.042s  door acts: open the door at floor 2
   2.085s  door acts: close the door at floor 2
   2.123s  landing 2 acts: lamp off at floor 2
   4.085s  door crashes
   4.246s  car crashes
   4.319s  door restarts, and asks for everyone's records
   4.355s  car restarts, and asks for everyone's records
   4.393s  door gets back 2 choices, and abandons 1 that no survivor knew of
   4.402s  car gets back 2 choices
   4.402s  car has replayed 2 choices
             1. from landing 2: call to floor 2
             2. sensed: car stopped at floor 2
   4.405s  door has replayed 2 choices
             1. from car: let passengers in at floor 2
             2. sensed: door open at floor 2

Passengers                              1
  picked up                             1
Outside actions                         5
Choices made                           10
  replayed                              4
  abandoned                             1
Crashes                                 2
  most failed at once                   2
  replays completed                     2
Writes to flash                         2
Frames sent                            52
  lost                                  4
Bytes of messages and their receipts   72
Extra bytes carried                   740
  records attached to messages         56
  records sent ahead of actions       204
  restart counts                      208
  pooling after crashes               272

Every controller is running, and no rule was broken.
