A car, a door and 1 landing, built to survive 2 failures at once. Seed 1.

Controller  Choices  Checkpoints  Restarts  Longest replay
car               2            1         0               0
door              3            1         0               0
landing 1         2            1         0               0

Every controller is running, and no rule was broken.
