// The command, which reads its options, runs the simulation and prints what happens.
import cli
import io
import ./audit { Violation }
import ./building { Hazard }
import ./elevator { Floor, max_floors }
import ./network { LossPercent }
import ./report { Detail, Totals }
import ./simulation { Settings }

// Crashes an elevator's controllers, and prints how each one is rebuilt from its peers' records.
data Options {
  floors: Floor = 4,        // how many landings there are, beside the car and the door
  passengers: u32 = 6,      // how many people call the elevator
  crashes: u32 = 4,         // how many crashes there are in all
  tolerate: u8 = 2,         // how many failures at once the controllers are built to survive
  overlap: Overlap?,        // how many failures may overlap, if not the same as --tolerate
  checkpoint: Spacing?,     // have each controller write a checkpoint after every so many choices
  short_counts: Bool,       // leave out the restart counts that a frame's receiver has already
  loss: LossPercent = 10,   // the percentage of frames that are lost
  seed: Int = 1,            // the same seed gives the same run
  show: Detail = :replays,  // how much to print
}

type Overlap = Int where 0 <= it <= max_floors + 2
type Spacing = Int where 2 <= it <= 4_294_967_295

Options is cli.Cli { show as "--show" }

const exit_halted: u8 = 1
const exit_rule_broken: u8 = 3

fn settings_of(options: Options) -> Settings {
  controllers = options.floors + 2
  overlap = options.overlap else options.tolerate
  if options.tolerate >= controllers {
    fail cli.invalid("rebuild", "--tolerate must be less than the {controllers} controllers")
  }

  if overlap > controllers {
    fail cli.invalid("rebuild", "--overlap can't be more than the {controllers} controllers")
  }

  if overlap == 0 and options.crashes > 0 {
    fail cli.invalid("rebuild", "crashes need an --overlap of at least 1, or else use --crashes 0")
  }

  Settings {
    floors: options.floors,
    passengers: options.passengers,
    crashes: options.crashes,
    tolerance: options.tolerate,
    overlap,
    checkpoint: options.checkpoint,
    has_short_counts: options.short_counts,
    loss: options.loss,
    seed: options.seed,
  }
}

fn print_run(settings: Settings, detail: Detail) -> u8 {
  Console.print(report.heading(settings))
  var totals = Totals {}, has_timeline = false
  outcome = simulation.run(settings, (at, notice) => {
    totals.add(notice)
    for line in report.lines_for(at, notice, detail) {
      if not replace(edit has_timeline, true) { Console.print("") }
      Console.print(line)
    }
  })

  figures = if detail is :flash {
    report.flash_table(totals, outcome)
  } else {
    report.summary(settings, totals, outcome)
  }

  Console.print("\n{figures}")
  match outcome.ending {
    :finished => {
      Console.print("Every controller is running, and no rule was broken.")
      0
    }
    :halted => {
      Console.print("The failures went past the limit, so a controller halted rather than guess.")
      exit_halted
    }
    :stuck => io.report(exit_rule_broken, "rebuild: a rule was broken: the elevator is stuck")
  }
}

fn main() -> u8 {
  options = cli.read<Options>("rebuild") catch e { return cli.report(e) }
  settings = settings_of(options) catch e { return cli.report(e) }
  print_run(settings, options.show) catch e {
    reason: LogLine = match e {
      Violation(violation) => violation.message
      Hazard(hazard) => "the building couldn't obey {hazard.command}"
    }

    io.report(exit_rule_broken, "rebuild: a rule was broken: {reason}")
  }
}
