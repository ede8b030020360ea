A car, a door and 3 landings, built to survive 2 failures at once. Seed 1.

   0.012s  landing 1 acts: lamp on at floor 1
   0.076s  door acts: open the door at floor 1
   1.091s  door acts: close the door at floor 1
   1.125s  landing 1 acts: lamp off at floor 1
   3.302s  landing 3 acts: lamp on at floor 3
   3.316s  car acts: drive to floor 3
   5.338s  door acts: open the door at floor 3
   6.387s  landing 3 acts: lamp off at floor 3
   6.413s  door acts: close the door at floor 3

Passengers                                2
  picked up                               2
Outside actions                           9
Choices made                             15
  replayed                                0
  abandoned                               0
Crashes                                   0
  most failed at once                     0
  replays completed                       0
Writes to flash                           0
Frames sent                              66
  lost                                    9
Bytes of messages and their receipts     98
Extra bytes carried                   1,043
  records attached to messages          139
  records sent ahead of actions         574
  restart counts                        330
  pooling after crashes                   0

Every controller is running, and no rule was broken.
