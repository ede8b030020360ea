A car, a door and 2 landings, built to survive 1 failure at once. Seed 211.

   0.014s  landing 2 acts: lamp on at floor 2
   0.019s  car acts: drive to floor 2
   1.019s  car crashes
   1.043s  door acts: open the door at floor 2
   1.120s  car restarts, and asks for everyone's records
   1.135s  car gets back 2 choices
   1.136s  car has replayed 2 choices
             1. from landing 2: call to floor 2
             2. sensed: car stopped at floor 2
   1.136s  car crashes
   1.406s  car restarts, and asks for everyone's records
   1.418s  car gets back 2 choices, and abandons 1 that no survivor knew of
   1.418s  car has replayed 2 choices
             1. from landing 2: call to floor 2
             2. sensed: car stopped at floor 2
   1.418s  car crashes
   1.585s  car restarts, and asks for everyone's records
   1.601s  car gets back 2 choices, and abandons 1 that no survivor knew of
   1.602s  car has replayed 2 choices
             1. from landing 2: call to floor 2
             2. sensed: car stopped at floor 2
   2.053s  door acts: close the door at floor 2
   2.064s  landing 2 acts: lamp off at floor 2
   2.722s  landing 1 acts: lamp on at floor 1
   4.070s  car acts: drive to floor 1
   4.695s  landing 2 acts: lamp on at floor 2
   5.087s  door acts: open the door at floor 1
   6.099s  door acts: close the door at floor 1
   6.104s  landing 1 acts: lamp off at floor 1
   8.111s  car acts: drive to floor 2
   9.128s  door acts: open the door at floor 2
  10.139s  door acts: close the door at floor 2
  10.148s  landing 2 acts: lamp off at floor 2

Passengers                              3
  picked up                             3
Outside actions                        15
Choices made                           27
  replayed                              6
  abandoned                             2
Crashes                                 3
  most failed at once                   1
  replays completed                     3
Writes to flash                         3
Frames sent                            66
  lost                                  0
Bytes of messages and their receipts  150
Extra bytes carried                   714
  records attached to messages        139
  records sent ahead of actions       155
  restart counts                      264
  pooling after crashes               156

Every controller is running, and no rule was broken.
