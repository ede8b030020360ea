A car, a door and 2 landings, built to survive 1 failure at once. Seed 5595.

   2.823s  landing 2 crashes
   2.959s  landing 2 restarts, and asks for everyone's records
   2.981s  landing 1 crashes
   3.061s  landing 2 gets back 2 choices, and abandons 1 that no survivor knew of
   3.061s  landing 2 has replayed 2 choices
             1. sensed: button pressed at floor 2
             2. from door: call served at floor 2
   3.131s  landing 1 restarts, and asks for everyone's records
   3.175s  landing 1 gets back 0 choices
   3.175s  landing 1 has nothing to replay
   3.823s  landing 2 crashes
   4.037s  landing 2 restarts, and asks for everyone's records
   4.052s  door crashes
   4.056s  landing 2 gets back 3 choices
   4.267s  door restarts, and asks for everyone's records
   4.315s  door gets back 2 choices
   4.315s  door has replayed 2 choices
             1. from car: let passengers in at floor 2
             2. sensed: door open at floor 2
   4.315s  door crashes
   4.469s  landing 1 crashes
   4.602s  door restarts, and asks for everyone's records
   4.609s  landing 1 restarts, and asks for everyone's records
   4.654s  landing 1 halts: too many controllers have lost their records at once
   4.654s  landing 2 is cut short after replaying 1 choice
             1. sensed: button pressed at floor 2

Passengers                                2
  picked up                               1
Outside actions                           5
Choices made                             10
  replayed                                5
  abandoned                               1
Crashes                                   6
  most failed at once                     2
  replays completed                       3
Writes to flash                           6
Frames sent                              97
  lost                                   26
Bytes of messages and their receipts    174
Extra bytes carried                   1,359
  records attached to messages          179
  records sent ahead of actions         101
  restart counts                        391
  pooling after crashes                 688

The failures went past the limit, so a controller halted rather than guess.
