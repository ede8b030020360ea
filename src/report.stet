// The words that the command prints.
import unicode
import ./cluster { News, Notice }
import ./elevator { Signal, name_of }
import ./group { Id }
import ./network { Usage }
import ./node { Input }
import ./simulation { Outcome, Settings }

pub type Detail =
  | summary  // only the totals
  | replays  // crashes and replays too
  | actions  // outside actions and checkpoints too
  | flash    // only each controller's use of flash

pub fn heading(settings: Settings) -> Text {
  landings = settings.floors.with_noun("landing", "landings")
  failures = settings.tolerance.with_noun("failure", "failures")
  "A car, a door and {landings}, built to survive {failures} at once. Seed {settings.seed}."
}

// Returns the lines that tell of a notice, which at some levels of detail are none.
pub fn lines_for(at: Duration, notice: Notice, detail: Detail) -> List<Text> {
  if detail is :summary | :flash { return [] }
  if detail is :replays and notice.news is :acted(_) | :wrote_checkpoint(_) { return [] }

  time = "{at.seconds()}.{(at.ms() % 1000).zero_pad(3)}s"
  var lines: List<Text> = ["{time.pad_start(9)}  {name_of(notice.id)} {story(notice.news)}"]
  if notice.news is :replayed(replay, _) {
    for index, input in replay.inputs {
      number = "{replay.first + index + 1}"
      lines.push("{number.pad_start(14)}. {describe(input)}")
    }
  }

  lines
}

fn story(news: News) -> Text {
  match news {
    :crashed => "crashes"
    :restarted(0) => "restarts, and asks for everyone's records"
    :restarted(from) =>
      "restarts from its checkpoint after choice {from}, and asks for everyone's records"
    :pooled(kept, 0) => "gets back {choices(kept)}"
    :pooled(kept, abandoned) =>
      "gets back {choices(kept)}, and abandons {abandoned} that no survivor knew of"
    :replayed(replay, true) if replay.inputs.is_empty() => "has nothing to replay"
    :replayed(replay, true) => "has replayed {choices(replay.inputs.size)}"
    :replayed(replay, false) => "is cut short after replaying {choices(replay.inputs.size)}"
    :halted => "halts: too many controllers have lost their records at once"
    :acted(word) => "acts: {Signal.of_word(word)}"
    :wrote_checkpoint(count) => "writes a checkpoint after choice {count}"
  }
}

fn choices(count: Size) -> Text { count.with_noun("choice", "choices") }

fn describe(input: Input) -> Text {
  match input {
    :message(from, word) => "from {name_of(from)}: {Signal.of_word(word)}"
    :reading(word) => "sensed: {Signal.of_word(word)}"
  }
}

// Counts of what the notices told.
pub data Totals {
  crashes: Size = 0,
  replays: Size = 0,
  replayed: Size = 0,
  abandoned: Size = 0,
  actions: Size = 0,
  boards: Map<Id, BoardTotals> = Map(),
}

// The counts for one controller.
pub data BoardTotals { checkpoints: Size = 0, restarts: Size = 0, longest_replay: Size = 0 }

pub fn Totals.add(edit self, notice: Notice) {
  edit board = @boards.get_or_insert(notice.id, BoardTotals {})
  match notice.news {
    :crashed => @crashes += 1
    :restarted(_) => board.restarts += 1
    :pooled(_, abandoned) => @abandoned += abandoned
    :replayed(replay, is_complete) => {
      @replays += Int(is_complete)
      @replayed += replay.inputs.size
      board.longest_replay = max(board.longest_replay, replay.inputs.size)
    }
    :halted => {}
    :acted(_) => @actions += 1
    :wrote_checkpoint(_) => board.checkpoints += 1
  }
}

pub fn flash_table(totals: Totals, outcome: Outcome) -> Text {
  var rows: List<List<Text>> = [
    ["Controller", "Choices", "Checkpoints", "Restarts", "Longest replay"],
  ]
  for id, history_size in outcome.history_sizes {
    board = totals.boards.get(id) else BoardTotals {}
    counts = [history_size, board.checkpoints, board.restarts, board.longest_replay]
    rows.push([name_of(id)] + counts.map(count => count.with_commas()))
  }

  unicode.format_table(rows, [:left, :right, :right, :right, :right])
}

pub fn summary(settings: Settings, totals: Totals, outcome: Outcome) -> Text {
  restarts = totals.boards.values().sum(board => board.restarts)
  checkpoints = totals.boards.values().sum(board => board.checkpoints)
  var rows: List<List<Text>> = [
    row("Passengers", Int(settings.passengers)),
    row("  picked up", outcome.picked_up),
    row("Outside actions", totals.actions),
    row("Choices made", outcome.choices),
    row("  replayed", totals.replayed),
    row("  abandoned", totals.abandoned),
    row("Crashes", totals.crashes),
    row("  most failed at once", outcome.most_failed),
    row("  replays completed", totals.replays),
    row("Writes to flash", restarts + checkpoints),
  ]

  if settings.checkpoint is not none {
    rows.push(row("  checkpoints", checkpoints))
    rows.push(row("Most records held", outcome.peaks.records))
    rows.push(row("Most messages kept", outcome.peaks.messages))
  }

  rows.append(traffic_rows(outcome.usage))
  if settings.checkpoint is not none {
    rows.push(row("  for checkpoints", outcome.usage.checkpoints))
  }

  unicode.format_table(rows, [:left, :right])
}

fn traffic_rows(usage: Usage) -> List<List<Text>> {
  [
    row("Frames sent", usage.frames),
    row("  lost", usage.lost_frames),
    row("Bytes of messages and their receipts", usage.messages),
    row("Extra bytes carried", usage.extra()),
    row("  records attached to messages", usage.attached_records),
    row("  records sent ahead of actions", usage.early_records),
    row("  restart counts", usage.restart_counts),
    row("  pooling after crashes", usage.pooling),
  ]
}

fn row(label: Str, count: Size) -> List<Text> { [label, count.with_commas()] }
