A car, a door and 5 landings, built to survive 2 failures at once. Seed 4.

Passengers                                30
  picked up                               30
Outside actions                           70
Choices made                             116
  replayed                                30
  abandoned                                2
Crashes                                    6
  most failed at once                      2
  replays completed                        6
Writes to flash                           14
  checkpoints                              8
Most records held                         46
Most messages kept                        18
Frames sent                              687
  lost                                    77
Bytes of messages and their receipts     883
Extra bytes carried                   16,918
  records attached to messages         1,236
  records sent ahead of actions        4,571
  restart counts                       4,809
  pooling after crashes                5,316
  for checkpoints                        986

Every controller is running, and no rule was broken.
