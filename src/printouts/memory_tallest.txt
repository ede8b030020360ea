A car, a door and 254 landings, built to survive 2 failures at once. Seed 1.

Passengers                               200,000
  picked up                              200,000
Outside actions                           24,140
Choices made                              38,624
  replayed                                     0
  abandoned                                    0
Crashes                                        0
  most failed at once                          0
  replays completed                            0
Writes to flash                              578
  checkpoints                                578
Most records held                          9,491
Most messages kept                         4,845
Frames sent                              164,414
  lost                                    16,400
Bytes of messages and their receipts     289,978
Extra bytes carried                   44,689,175
  records attached to messages           412,607
  records sent ahead of actions        1,942,002
  restart counts                      42,089,984
  pooling after crashes                        0
  for checkpoints                        244,582

Every controller is running, and no rule was broken.
