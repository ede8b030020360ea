A car, a door and 5 landings, built to survive 2 failures at once. Seed 12.

Passengers                                30
  picked up                               30
Outside actions                           59
Choices made                              98
  replayed                                26
  abandoned                                1
Crashes                                    6
  most failed at once                      2
  replays completed                        6
Writes to flash                           12
  checkpoints                              6
Most records held                         42
Most messages kept                        15
Frames sent                              608
  lost                                    63
Bytes of messages and their receipts     729
Extra bytes carried                   15,192
  records attached to messages           941
  records sent ahead of actions        3,768
  restart counts                       4,256
  pooling after crashes                5,345
  for checkpoints                        882

Every controller is running, and no rule was broken.
