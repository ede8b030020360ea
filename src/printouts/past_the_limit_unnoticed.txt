A car, a door and 2 landings, built to survive 1 failure at once. Seed 708.

   2.607s  landing 2 crashes
   2.786s  landing 2 restarts, and asks for everyone's records
   2.825s  car crashes
   2.826s  landing 2 gets back 0 choices, and abandons 1 that no survivor knew of
   2.826s  landing 2 has nothing to replay
   2.966s  car restarts, and asks for everyone's records
   3.007s  car gets back 1 choice
   3.007s  car has replayed 1 choice
             1. from landing 1: call to floor 1

Passengers                              2
  picked up                             2
Outside actions                         9
Choices made                           17
  replayed                              1
  abandoned                             1
Crashes                                 2
  most failed at once                   2
  replays completed                     2
Writes to flash                         2
Frames sent                            52
  lost                                  6
Bytes of messages and their receipts  100
Extra bytes carried                   655
  records attached to messages        101
  records sent ahead of actions       143
  restart counts                      208
  pooling after crashes               203

Every controller is running, and no rule was broken.
