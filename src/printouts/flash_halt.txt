A car, a door and 1 landing, built to survive 0 failures at once. Seed 4.

Controller  Choices  Checkpoints  Restarts  Longest replay
car               2            0         0               0
door              3            1         1               0
landing 1         2            0         0               0

The failures went past the limit, so a controller halted rather than guess.
