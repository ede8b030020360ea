# Reviews

## 2027-01-09, at ff42ecd, a second look where the review below didn't go
One bug was found, and it's one of progress. No run lost a choice, repeated an action or printed a
wrong figure. The code hasn't changed since the review below, so its bug and gaps are still open.

### Bugs
1. **A board that keeps restarting holds up the healthy controllers' actions and messages.** It has
   to restart more often than a frame and its reply take. The command's boards and link don't keep
   that up, so this was seen by driving a `Cluster` from a test.
   - Input: six controllers with F = 2. Controller 5 crashes, and controller 0 takes a reading and
     asks for an action. Then repeat these steps, in which no frame to a running controller is lost:
     1. Controller 0 retries, and its frames are delivered. The receipts are on their way back.
     2. Controller 5 restarts, sends its questions and crashes. The questions are delivered.
     3. The receipts are delivered.
   - Right: the action is released, by rule 7 in NOTES.md. Five controllers are running, where three
     are enough, and their frames get through. Rule 8 says that this holds whichever restarts each
     has heard of.
   - Seen: it's still held after 1,000 rounds, though all five have the record. It gets out once
     controller 5 stops restarting.
   - With a clock: controller 5 restarts and dies every 90 to 110 ms for a minute. If a frame takes
     60 to 70 ms, the action waits for that whole minute. At 130 to 140 ms, so does a message from
     0 to 1, against rule 8. At 30 to 40 ms the action takes up to 517 ms, and at 1 to 10 ms, up to
     33 ms. Five seeds were tried for each, with and without short counts.

### Gaps for the owner to decide
Each lies outside the rules or the proofs, and each was tried.
- **A board with a smaller F silently weakens the others.** Five controllers had F = 2, apart from
  controller 1, which had F = 1. A message went from 0 to 1, and one from 1 to 2, which released an
  action while only 0 and 1 held the first choice. Those two crashed, and 0 recovered without that
  choice and didn't halt. Nothing says that F can't be changed a board at a time. Should boards that
  disagree on it refuse each other?
- **If the write of a restart count is lost, the board hangs in its replay.** Controller 1 restarted
  with the same count as the time before. It pooled, but the message that it needed was never sent
  again, and every controller fell silent. That peer's next message made it panic. The proofs assume
  that this write is finished before the first question goes out. Can real boards promise that?
- **"Most records held" is too small to size a board's memory by.** A controller also keeps an empty
  place for each record that became safe without reaching it, and the row doesn't count those. With
  `--checkpoint 50 --passengers 200000`, a copy of the program that counts places gave 446 on 8
  floors, where the row says 366. On 254 floors with `--crashes 0` it gave 9,491, where the row says
  5,099. Should the row count them?
- **Retries never slow down, so a tall building at 99% loss takes minutes to simulate.**
  `--floors 254 --loss 99 --passengers 500` took 141 s, and sent 41 million frames. With only 6
  passengers, `--floors 126 --tolerate 127 --loss 99` took 351 s for 108 million, and
  `--floors 254 --tolerate 255 --loss 99` was stopped after 15 minutes. The time goes with the
  traffic that's simulated, so it isn't listed as a bug. Should retries back off?

### What was tried
- 5,000 random settings, with up to 97% loss and seeds from the whole range, each with and without
  checkpoints and short counts. A separate model of the elevator read each timeline. Every replay
  agreed with the earlier ones on the choices that weren't abandoned. 366,000 replays were run
  through the model's programs, which asked for the actions that had been printed.
- The same settings against the builds from before checkpoints and from before short counts. Without
  the newer options, the output was the same, byte for byte. A checkpoint that nobody reaches
  changed only its four rows, with short counts too.
- The time and memory of about 40 runs in which large options meet: floors, tolerance, loss, crashes
  and the spacing of checkpoints. 10,000,000 passengers on 8 floors took 104 s and 3.8 GB, and no
  controller held more than 388 records with `--checkpoint 50`.
- Oddly written and repeated options, and an output that's full or closed, which exits with 101.

## 2027-01-09, at a772dad, after checkpoints and short counts
One bug was found, and it's one of speed. No run broke a rule or printed a wrong figure.

### Bugs
1. **A long run with checkpoints and many crashes takes minutes, where seconds would do.**
   - Input: `tmp/main --floors 8 --checkpoint 50 --passengers 1000000 --crashes 10000 --show summary`
   - Right: about 10 s. Those passengers take 7 s with 4 crashes, and those crashes take 2 s with
     10,000 passengers. With checkpoints, a recovery replays about 25 choices however long the run
     is, and the crashes add only 4% to the frames sent. Such a soak test is how a team would see
     that memory stays fixed.
   - Seen: 241 s and 280 s, with the right output. Half of the passengers and crashes take 51 s, and
     a quarter take 13 s, so the time grows with the square of the run's length.

### Gaps for the owner to decide
Each is allowed by the notes or lies outside the proofs, and each was tried.
- **A power cut to the whole building halts it for good, even with checkpoints.** Four controllers
  with F = 2 were at rest, with every choice behind a written checkpoint. All crashed together, and
  all halted, as they did after two more power cycles. That's rule 6, but nothing gives a way back
  into service, and README.md's limits don't mention it. Should there be one?
- **A device that loses its count with its controller repeats old actions.** With that count reset
  at a crash, the replay carried out all three earlier actions again. Must each real device keep the
  count through a loss of power?
- **A flash write that's lost is fatal.** A controller was restarted from the checkpoint before the
  one that it had told its peers of. It finished pooling, and then panicked with "a controller's own
  history has no gaps". Real flash needs a write that's finished and whole before `note_written`.
- **An answer is one frame, of any size.** Ten controllers with F = 2 answered with about 250 bytes
  each, with a checkpoint every 50 choices. Without checkpoints, it was 2,040 after 4,990 choices,
  and growing. Can the real link split frames?
- **A program that doesn't repeat itself goes unnoticed on real boards.** One sent 7, crashed, and
  sent 8 in its replay. Its peer kept the 7, and neither noticed. Only the simulator has a referee.
- **"About N records for each controller" needs a link that mostly works.** On 8 floors with
  `--checkpoint 50` and 200,000 passengers, the most held is 366, and 436 with `--loss 90`, but 3,000
  with `--loss 99`. Nothing caps the choices that aren't safe yet. Should a full board refuse input?
- The three limits that the owner has already accepted are as README.md says. A dead board kept
  another from recovering, and 500 messages for it piled up in a peer's memory and flash. A blank
  board's message was silently dropped. A frame with one bit flipped was believed.

### What was tried
- 176,000 random runs of the command, with 1 to 254 floors, any tolerance and overlap, up to 600
  crashes and 90% loss, with and without checkpoints and short counts. Each summary was checked
  against its own timeline, some against `--show flash`, and those with short counts and no crashes
  against the run without the option.
- The edges of each option, 99% loss, 255 failures at once, 100,000 crashes and 2,000,000
  passengers. README.md's sample and its figures for short counts and memory came out as it says.
- 12,000 runs of the controllers with their calls in random order, such as late replies, late
  writes, and short and full counts mixed. None panicked.
- 24 series of 600 storms with short counts, with frames from long before delivered again. One had
  over 2,000 restarts, well past where the two numbers take more bytes. Every storm settled, and the
  frames that were put through the wire format came back the same.
