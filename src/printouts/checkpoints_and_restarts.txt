A car, a door and 2 landings, built to survive 2 failures at once. Seed 8.

   0.015s  landing 1 acts: lamp on at floor 1
   0.019s  door acts: open the door at floor 1
   1.033s  door acts: close the door at floor 1
   1.033s  landing 1 acts: lamp off at floor 1
   1.863s  landing 2 acts: lamp on at floor 2
   3.055s  car acts: drive to floor 2
   4.097s  car writes a checkpoint after choice 4
   4.138s  door acts: open the door at floor 2
   4.138s  door writes a checkpoint after choice 4
   5.158s  door acts: close the door at floor 2
   5.188s  landing 2 acts: lamp off at floor 2
   5.645s  landing 1 acts: lamp on at floor 1
   7.230s  car acts: drive to floor 1
   8.247s  door acts: open the door at floor 1
   9.263s  door acts: close the door at floor 1
   9.263s  door writes a checkpoint after choice 8
   9.270s  landing 1 acts: lamp off at floor 1
   9.270s  landing 1 writes a checkpoint after choice 4
  11.289s  car writes a checkpoint after choice 8
  11.303s  door crashes
  11.429s  door restarts from its checkpoint after choice 8, and asks for everyone's records
  11.449s  door gets back 1 choice
  11.449s  door has replayed 1 choice
             9. sensed: door shut at floor 1
  11.497s  landing 1 crashes
  11.785s  landing 1 restarts from its checkpoint after choice 4, and asks for everyone's records
  11.828s  landing 1 gets back 0 choices
  11.828s  landing 1 has nothing to replay

Passengers                                3
  picked up                               3
Outside actions                          14
Choices made                             24
  replayed                                1
  abandoned                               0
Crashes                                   2
  most failed at once                     1
  replays completed                       2
Writes to flash                           7
  checkpoints                             5
Most records held                        13
Most messages kept                        5
Frames sent                             108
  lost                                   10
Bytes of messages and their receipts    162
Extra bytes carried                   1,749
  records attached to messages          195
  records sent ahead of actions         788
  restart counts                        432
  pooling after crashes                 225
  for checkpoints                       109

Every controller is running, and no rule was broken.
