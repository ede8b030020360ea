A car, a door and 8 landings, built to survive 2 failures at once. Seed 1.

Passengers                               20,000
  picked up                              20,000
Outside actions                          32,965
Choices made                             52,744
  replayed                                    0
  abandoned                                   0
Crashes                                       0
  most failed at once                         0
  replays completed                           0
Writes to flash                           1,050
  checkpoints                             1,050
Most records held                           446
Most messages kept                          184
Frames sent                             222,190
  lost                                   22,116
Bytes of messages and their receipts    392,236
Extra bytes carried                   5,958,191
  records attached to messages          626,327
  records sent ahead of actions       2,647,215
  restart counts                      2,221,900
  pooling after crashes                       0
  for checkpoints                       462,749

Every controller is running, and no rule was broken.
