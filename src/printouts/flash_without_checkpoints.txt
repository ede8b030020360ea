A car, a door and 3 landings, built to survive 2 failures at once. Seed 13.

Controller  Choices  Checkpoints  Restarts  Longest replay
car             948            0         2             562
door            957            0         3             845
landing 1       204            0         1              43
landing 2       208            0         2             208
landing 3       226            0         1             196

Every controller is running, and no rule was broken.
