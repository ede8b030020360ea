A car, a door and 8 landings, built to survive 2 failures at once. Seed 1.

Passengers                                2,000
  picked up                               2,000
Outside actions                           3,240
Choices made                              5,905
  replayed                               14,064
  abandoned                                 456
Crashes                                   1,500
  most failed at once                         2
  replays completed                       1,498
Writes to flash                           1,769
  checkpoints                               269
Most records held                           166
Most messages kept                           67
Frames sent                              83,325
  lost                                    8,331
Bytes of messages and their receipts     85,578
Extra bytes carried                   6,097,486
  records attached to messages           93,350
  records sent ahead of actions         241,821
  restart counts                        629,073
  pooling after crashes               4,655,760
  for checkpoints                       477,482

Every controller is running, and no rule was broken.
