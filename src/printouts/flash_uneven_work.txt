A car, a door and 3 landings, built to survive 2 failures at once. Seed 3.

Controller  Choices  Checkpoints  Restarts  Longest replay
car              18            4         0               0
door             18            4         0               0
landing 1         4            1         0               0
landing 2         6            1         0               0
landing 3         2            0         0               0

Every controller is running, and no rule was broken.
