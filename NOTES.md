# Notes

## Open questions
- **When does a failure end?** SPEC.md doesn't say. Here it lasts from the crash until the controller
  has pooled the records, since until then it's no use as a holder. A crash during the replay is a
  new failure.
- **May a controller use flash at all?** Here it writes one number each time that it restarts: how
  often it has. Nothing else is stored, so there are no checkpoints. A replay starts from power-on,
  and memory grows with the history.
- **Who stops a replay from moving the car again?** Here each controller numbers its outside
  actions, and its devices skip a number that they've already carried out. A crashed controller
  can't know by itself whether its last action got out.

## Rules that must always hold
1. A recovered controller repeats, in the same order, every choice on which a survivor depends.
2. No outside action is released until its whole history can survive the stated number of crashes.
3. No message from an abandoned run enters anyone's history.
4. A crash never makes a device act twice, skip an action, or act on a history that's then changed.
5. While failures stay within the limit, every controller recovers and every passenger is picked up.
6. Past the limit, controllers stop rather than guess, so rules 1 to 4 still hold.
