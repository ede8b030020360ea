A car, a door and 2 landings, built to survive 2 failures at once. Seed 4530.

   0.035s  car crashes
   0.149s  landing 2 crashes
   0.175s  car restarts, and asks for everyone's records
   0.345s  landing 2 restarts, and asks for everyone's records
   0.387s  landing 2 gets back 0 choices
   0.387s  landing 2 has nothing to replay
   0.700s  car gets back 0 choices, and abandons 1 that no survivor knew of
   0.700s  car has nothing to replay
   0.700s  car crashes
   0.879s  car restarts, and asks for everyone's records
   0.908s  door crashes
   1.195s  door restarts, and asks for everyone's records
   1.417s  door gets back 1 choice
   1.424s  car gets back 1 choice
   1.424s  car has replayed 1 choice
             1. from landing 1: call to floor 1
   1.424s  car crashes
   1.514s  door is cut short after replaying 0 choices
   1.514s  door crashes
   1.662s  door restarts, and asks for everyone's records
   1.718s  car restarts, and asks for everyone's records
   1.825s  door gets back 1 choice
   2.001s  car gets back 1 choice, and abandons 1 that no survivor knew of
   2.001s  car has replayed 1 choice
             1. from landing 1: call to floor 1
   2.007s  door has replayed 1 choice
             1. from car: let passengers in at floor 1

Passengers                                2
  picked up                               2
Outside actions                           9
Choices made                             18
  replayed                                3
  abandoned                               2
Crashes                                   6
  most failed at once                     2
  replays completed                       5
Writes to flash                           6
Frames sent                             290
  lost                                  132
Bytes of messages and their receipts    278
Extra bytes carried                   3,672
  records attached to messages          341
  records sent ahead of actions         853
  restart counts                      1,160
  pooling after crashes               1,318

Every controller is running, and no rule was broken.
