A car, a door and 254 landings, built to survive 2 failures at once. Seed 1.

Passengers                                  1
  picked up                                 1
Outside actions                             5
Choices made                                9
  replayed                                  1
  abandoned                                 1
Crashes                                     1
  most failed at once                       1
  replays completed                         1
Writes to flash                             1
Frames sent                               668
  lost                                     64
Bytes of messages and their receipts       55
Extra bytes carried                   174,189
  records attached to messages             50
  records sent ahead of actions           272
  restart counts                      171,008
  pooling after crashes                 2,859

Every controller is running, and no rule was broken.
