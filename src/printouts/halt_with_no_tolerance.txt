A car, a door and 1 landing, built to survive 0 failures at once. Seed 1.

   0.000s  landing 1 acts: lamp on at floor 1
   0.016s  door acts: open the door at floor 1
   1.016s  door acts: close the door at floor 1
   1.047s  landing 1 acts: lamp off at floor 1
   3.016s  door crashes
   3.261s  door restarts, and asks for everyone's records
   3.305s  door halts: too many controllers have lost their records at once

Passengers                             1
  picked up                            1
Outside actions                        4
Choices made                           6
  replayed                             0
  abandoned                            0
Crashes                                1
  most failed at once                  1
  replays completed                    0
Writes to flash                        1
Frames sent                           15
  lost                                 2
Bytes of messages and their receipts  52
Extra bytes carried                   89
  records attached to messages        10
  records sent ahead of actions        0
  restart counts                      45
  pooling after crashes               34

The failures went past the limit, so a controller halted rather than guess.
