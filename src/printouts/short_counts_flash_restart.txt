A car, a door and 2 landings, built to survive 2 failures at once. Seed 4.

Controller  Choices  Checkpoints  Restarts  Longest replay
car               2            1         0               0
door              4            2         1               1
landing 1         2            1         0               0
landing 2         0            0         0               0

Every controller is running, and no rule was broken.
