# Reviews

## 2027-01-09, at a772dad, after checkpoints and short counts
One bug was found, and it's one of speed. No run broke a rule or printed a wrong figure.

### Bugs
1. **A long run with checkpoints and many crashes takes minutes, where seconds would do.**
   - Input: `tmp/main --floors 8 --checkpoint 50 --passengers 1000000 --crashes 10000 --show summary`
   - Right: about 10 s. Those passengers take 7 s with 4 crashes, and those crashes take 2 s with
     10,000 passengers. With checkpoints, a recovery replays about 25 choices however long the run
     is, and the crashes add only 4% to the frames sent. Such a soak test is how a team would see
     that memory stays fixed.
   - Seen: 241 s and 280 s, with the right output. Half of the passengers and crashes take 51 s, and
     a quarter take 13 s, so the time grows with the square of the run's length.

### Gaps for the owner to decide
Each is allowed by the notes or lies outside the proofs, and each was tried.
- **A power cut to the whole building halts it for good, even with checkpoints.** Four controllers
  with F = 2 were at rest, with every choice behind a written checkpoint. All crashed together, and
  all halted, as they did after two more power cycles. That's rule 6, but nothing gives a way back
  into service, and README.md's limits don't mention it. Should there be one?
- **A device that loses its count with its controller repeats old actions.** With that count reset
  at a crash, the replay carried out all three earlier actions again. Must each real device keep the
  count through a loss of power?
- **A flash write that's lost is fatal.** A controller was restarted from the checkpoint before the
  one that it had told its peers of. It finished pooling, and then panicked with "a controller's own
  history has no gaps". Real flash needs a write that's finished and whole before `note_written`.
- **An answer is one frame, of any size.** Ten controllers with F = 2 answered with about 250 bytes
  each, with a checkpoint every 50 choices. Without checkpoints, it was 2,040 after 4,990 choices,
  and growing. Can the real link split frames?
- **A program that doesn't repeat itself goes unnoticed on real boards.** One sent 7, crashed, and
  sent 8 in its replay. Its peer kept the 7, and neither noticed. Only the simulator has a referee.
- **"About N records for each controller" needs a link that mostly works.** On 8 floors with
  `--checkpoint 50` and 200,000 passengers, the most held is 366, and 436 with `--loss 90`, but 3,000
  with `--loss 99`. Nothing caps the choices that aren't safe yet. Should a full board refuse input?
- The three limits that the owner has already accepted are as README.md says. A dead board kept
  another from recovering, and 500 messages for it piled up in a peer's memory and flash. A blank
  board's message was silently dropped. A frame with one bit flipped was believed.

### What was tried
- 176,000 random runs of the command, with 1 to 254 floors, any tolerance and overlap, up to 600
  crashes and 90% loss, with and without checkpoints and short counts. Each summary was checked
  against its own timeline, some against `--show flash`, and those with short counts and no crashes
  against the run without the option.
- The edges of each option, 99% loss, 255 failures at once, 100,000 crashes and 2,000,000
  passengers. README.md's sample and its figures for short counts and memory came out as it says.
- 12,000 runs of the controllers with their calls in random order, such as late replies, late
  writes, and short and full counts mixed. None panicked.
- 24 series of 600 storms with short counts, with frames from long before delivered again. One had
  over 2,000 restarts, well past where the two numbers take more bytes. Every storm settled, and the
  frames that were put through the wire format came back the same.
