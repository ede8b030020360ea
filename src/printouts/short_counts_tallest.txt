A car, a door and 254 landings, built to survive 3 failures at once. Seed 7.

Passengers                                30
  picked up                               30
Outside actions                          140
Choices made                             224
  replayed                                 0
  abandoned                                0
Crashes                                    0
  most failed at once                      0
  replays completed                        0
Writes to flash                            0
Frames sent                            2,723
  lost                                 1,113
Bytes of messages and their receipts   3,238
Extra bytes carried                   36,065
  records attached to messages         4,127
  records sent ahead of actions       31,938
  restart counts                           0
  pooling after crashes                    0

Every controller is running, and no rule was broken.
