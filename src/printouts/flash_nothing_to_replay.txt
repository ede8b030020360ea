A car, a door and 2 landings, built to survive 2 failures at once. Seed 4.

Controller  Choices  Checkpoints  Restarts  Longest replay
car               8            2         0               0
door             10            3         1               0
landing 1         4            1         0               0
landing 2         2            0         0               0

Every controller is running, and no rule was broken.
