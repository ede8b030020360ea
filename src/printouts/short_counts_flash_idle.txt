A car, a door and 3 landings, built to survive 1 failure at once. Seed 2.

Controller  Choices  Checkpoints  Restarts  Longest replay
car               0            0         0               0
door              1            0         3               0
landing 1         0            0         0               0
landing 2         0            0         0               0
landing 3         0            0         0               0

Every controller is running, and no rule was broken.
