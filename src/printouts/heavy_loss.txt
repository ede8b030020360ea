A car, a door and 6 landings, built to survive 3 failures at once. Seed 1.

Passengers                                40
  picked up                               40
Outside actions                           95
Choices made                             152
  replayed                                 0
  abandoned                                0
Crashes                                    0
  most failed at once                      0
  replays completed                        0
Writes to flash                            0
Frames sent                            3,219
  lost                                 1,965
Bytes of messages and their receipts   3,866
Extra bytes carried                   75,177
  records attached to messages         6,461
  records sent ahead of actions       42,964
  restart counts                      25,752
  pooling after crashes                    0

Every controller is running, and no rule was broken.
