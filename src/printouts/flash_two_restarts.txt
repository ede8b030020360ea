A car, a door and 2 landings, built to survive 2 failures at once. Seed 8.

Controller  Choices  Checkpoints  Restarts  Longest replay
car              14            3         0               0
door             16            4         1               3
landing 1         6            1         1               2
landing 2         4            1         0               0

Every controller is running, and no rule was broken.
