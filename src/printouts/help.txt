usage: rebuild [options]
Crashes an elevator's controllers, and prints how each one is rebuilt from its peers' records.
  --floors N      how many landings there are, beside the car and the door (1 to 254) (4 by default)
  --passengers N  how many people call the elevator (6 by default)
  --crashes N     how many crashes there are in all (4 by default)
  --tolerate N    how many failures at once the controllers are built to survive (2 by default)
  --overlap N     how many failures may overlap, if not the same as --tolerate (0 to 256)
  --checkpoint N  have each controller write a checkpoint after every so many choices (2 to 4294967295)
  --short-counts  leave out the restart counts that a frame's receiver has already
  --loss N        the percentage of frames that are lost (0 to 99) (10 by default)
  --seed N        the same seed gives the same run (1 by default)
  --show NAME     how much to print (one of summary, replays, actions, flash) (replays by default)
  -h, --help
