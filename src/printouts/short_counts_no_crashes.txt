A car, a door and 2 landings, built to survive 2 failures at once. Seed 1.

   0.012s  landing 1 acts: lamp on at floor 1
   0.111s  door acts: open the door at floor 1
   1.133s  landing 1 acts: lamp off at floor 1
   1.151s  door acts: close the door at floor 1

Passengers                              1
  picked up                             1
Outside actions                         4
Choices made                            7
  replayed                              0
  abandoned                             0
Crashes                                 0
  most failed at once                   0
  replays completed                     0
Writes to flash                         0
Frames sent                            27
  lost                                  3
Bytes of messages and their receipts   46
Extra bytes carried                   266
  records attached to messages         70
  records sent ahead of actions       196
  restart counts                        0
  pooling after crashes                 0

Every controller is running, and no rule was broken.
