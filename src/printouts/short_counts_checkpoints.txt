A car, a door and 20 landings, built to survive 2 failures at once. Seed 1.

Passengers                              2,000
  picked up                             2,000
Outside actions                         2,090
Choices made                            3,344
  replayed                                  0
  abandoned                                 0
Crashes                                     0
  most failed at once                       0
  replays completed                         0
Writes to flash                            50
  checkpoints                              50
Most records held                         917
Most messages kept                        437
Frames sent                            14,087
  lost                                  1,400
Bytes of messages and their receipts   23,727
Extra bytes carried                   216,044
  records attached to messages         36,175
  records sent ahead of actions       160,304
  restart counts                            0
  pooling after crashes                     0
  for checkpoints                      19,565

Every controller is running, and no rule was broken.
