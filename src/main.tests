// These tests run the real main on a simulated machine.
import server/scenarios { CommandResult, run_command }

const printouts: [(Str, Str)] = embed "printouts/"

// Returns the whole output of a run, from printouts/NAME.txt.
fn printout(name: Str) -> Str {
  printouts.first_where(((file, _)) => file == "{name}.txt")?.1 else panic("no such printout")
}

fn with_tool(scene: fn()) { scenarios.run(main, autostart: false, scene) }

test "a run prints each replay and the extra bytes" with scenarios {
  with_tool(() => {
    expect run_command("--floors 2 --passengers 1 --crashes 2 --seed 3 --show actions")
      == CommandResult { stdout: printout("two_crashes") }
  })
}

test "less detail only leaves lines out" with scenarios {
  with_tool(() => {
    options = "--floors 2 --passengers 1 --crashes 2 --seed 3"
    lines = printout("two_crashes").lines()
    expect run_command(options).stdout.lines() == lines.filter(line => not line.contains(" acts: "))

    totals = lines.find_where(line => line.starts_with("Passengers")) else panic("no totals")
    expect run_command("{options} --show summary").stdout.lines() == lines[..2] + lines[totals..]
  })
}

test "failures past the limit end the run with 1" with scenarios {
  with_tool(() => {
    ended = run_command("--tolerate 0 --overlap 1")
    expect ended.exit_code == 1 and ended.stderr == ""
    expect ended.stdout.contains("halts: too many controllers have lost their records at once\n")
    expect ended.stdout.ends_with("a controller halted rather than guess.\n")
  })
}

test "a replay that's under way at a halt is printed as far as it got" with scenarios {
  with_tool(() => {
    options = "--floors 2 --passengers 2 --tolerate 1 --overlap 2 --crashes 6 --loss 30 --seed 5595"
    lines = run_command(options).stdout.lines()
    halt = lines.find_where(line => line.contains(" halts: ")) else panic("nobody halted")
    expect lines[halt + 1..halt + 4] == [
      "   4.654s  landing 2 is cut short after replaying 1 choice",
      "             1. sensed: button pressed at floor 2",
      "",
    ]
  })
}

test "settings that can't work are refused with 2" with scenarios {
  (options, message) = each(
    ("--tolerate 6", "--tolerate must be less than the 6 controllers"),
    ("--overlap 7", "--overlap can't be more than the 6 controllers"),
    ("--tolerate 0", "crashes need an --overlap of at least 1, or else use --crashes 0"),
    ("--floors 0", "--floors must be 1 to 254"),
    ("--floors 255", "--floors must be 1 to 254"),
    ("--loss 100", "--loss must be 0 to 99"),
    ("--checkpoint 1", "--checkpoint must be 2 to 4294967295"),
    ("--checkpoint 4294967296", "--checkpoint must be 2 to 4294967295"),
  )

  with_tool(() => {
    expect run_command(options)
      == CommandResult { exit_code: 2, stderr: "rebuild: {message} (see --help)\n" }
  })
}

test "the settings at the edges work" with scenarios {
  options = each("--tolerate 5", "--tolerate 0 --crashes 0", "--floors 1", "--passengers 0")
  with_tool(() => {
    expect run_command(options).stdout.ends_with("no rule was broken.\n")
  })
}

test "in a building of any height, the options that count controllers go as far as it does"
    with scenarios {
  set_time_limit(120s)
  with_tool(() => {
    for floors in 1..=254 {
      controllers = floors + 2
      for (option, most) in [("--overlap", controllers), ("--tolerate", controllers - 1)] {
        options = "--floors {floors} --passengers 0 --crashes 0 {option}"
        expect run_command("{options} {most}").exit_code == 0

        refused = run_command("{options} {most + 1}")
        expect refused.exit_code == 2 and refused.stderr.starts_with("rebuild: {option} ")
      }
    }
  })
}

test "the tallest building takes an overlap of all 256 controllers, and no more" with scenarios {
  with_tool(() => {
    expect run_command("--floors 254 --overlap 256 --passengers 1 --crashes 1 --show summary")
      == CommandResult { stdout: printout("tallest_overlap") }

    refused = run_command(each("--floors 254 --overlap 257", "--floors 253 --overlap 256"))
    expect refused.exit_code == 2 and refused.stdout == "" and refused.stderr.contains("--overlap")
  })
}

// No frame in these runs is stale when it arrives, so what a controller does about stale frames
// mustn't change them.
test "runs without a stale frame print exactly this" with scenarios {
  (options, exit_code, stdout) = each(
    ("--floors 3 --passengers 2 --crashes 0 --seed 1 --show actions", 0, printout("no_crashes")),
    (
      "--floors 6 --passengers 40 --crashes 0 --tolerate 3 --loss 60 --seed 1 --show summary",
      0,
      printout("heavy_loss"),
    ),
    ("--floors 2 --passengers 2 --crashes 1 --seed 5 --show actions", 0, printout("one_crash")),
    (
      "--floors 2 --passengers 3 --crashes 3 --tolerate 1 --loss 0 --seed 211 --show actions",
      0,
      printout("repeated_crashes"),
    ),
    (
      "--floors 1 --passengers 1 --crashes 1 --tolerate 0 --overlap 1 --seed 1 --show actions",
      1,
      printout("halt_with_no_tolerance"),
    ),
  )

  with_tool(() => {
    expect run_command(options) == CommandResult { exit_code, stdout }
  })
}

test "--show flash prints a row for each controller, and nothing else" with scenarios {
  with_tool(() => {
    expect run_command("--floors 3 --passengers 700 --crashes 9 --seed 13 --show flash")
      == CommandResult { stdout: printout("flash_without_checkpoints") }
    expect run_command("--floors 1 --passengers 2000 --crashes 0 --show flash").stdout.lines()[4]
      == "door          3,756            0         0               0"
  })
}

test "--show flash counts the checkpoints that each controller wrote" with scenarios {
  (options, exit_code, stdout) = each(
    (
      "--floors 1 --passengers 1 --crashes 0 --checkpoint 2",
      0,
      printout("flash_one_checkpoint_each"),
    ),
    (
      "--floors 3 --passengers 8 --crashes 0 --seed 3 --checkpoint 4",
      0,
      printout("flash_uneven_work"),
    ),
    (
      "--floors 2 --passengers 6 --crashes 2 --seed 8 --checkpoint 4",
      0,
      printout("flash_two_restarts"),
    ),
    (
      "--floors 2 --passengers 6 --crashes 1 --seed 4 --checkpoint 3",
      0,
      printout("flash_nothing_to_replay"),
    ),
    (
      "--floors 1 --passengers 1 --crashes 1 --tolerate 0 --overlap 1 --seed 4 --checkpoint 3",
      1,
      printout("flash_halt"),
    ),
  )

  with_tool(() => {
    expect run_command("{options} --show flash") == CommandResult { exit_code, stdout }
  })
}

const unreached_checkpoint_run = """
  A car, a door and 2 landings, built to survive 2 failures at once. Seed 3.

     4.085s  door crashes
     4.246s  car crashes
     4.319s  door restarts, and asks for everyone's records
     4.355s  car restarts, and asks for everyone's records
     4.393s  door gets back 2 choices, and abandons 1 that no survivor knew of
     4.402s  car gets back 2 choices
     4.402s  car has replayed 2 choices
               1. from landing 2: call to floor 2
               2. sensed: car stopped at floor 2
     4.405s  door has replayed 2 choices
               1. from car: let passengers in at floor 2
               2. sensed: door open at floor 2

  Passengers                              1
    picked up                             1
  Outside actions                         5
  Choices made                           10
    replayed                              4
    abandoned                             1
  Crashes                                 2
    most failed at once                   2
    replays completed                     2
  Writes to flash                         2
    checkpoints                           0
  Most records held                       9
  Most messages kept                      2
  Frames sent                            52
    lost                                  4
  Bytes of messages and their receipts   72
  Extra bytes carried                   740
    records attached to messages         56
    records sent ahead of actions       204
    restart counts                      208
    pooling after crashes               272
    for checkpoints                       0

  Every controller is running, and no rule was broken.

  """

test "a checkpoint that nobody reaches only adds four rows" with scenarios {
  with_tool(() => {
    expect run_command("--floors 2 --passengers 1 --crashes 2 --seed 3 --checkpoint 1000")
      == CommandResult { stdout: unreached_checkpoint_run }

    options = "--passengers 20 --crashes 12 --seed {each(1..5)} --show actions"
    labels = ["  checkpoints", "Most records held", "Most messages kept", "  for checkpoints"]
    lines = run_command("{options} --checkpoint 4294967295").stdout.lines()
    expect lines.filter(line => not labels.any(label => line.starts_with(label)))
      == run_command(options).stdout.lines()
  })
}

test "writes and restarts from checkpoints are told of, and replays keep their numbers"
    with scenarios {
  with_tool(() => {
    options = "--floors 2 --passengers 6 --crashes 2 --seed 8 --checkpoint 4"
    lines = run_command("{options} --show actions").stdout.lines()
    crash = lines.find("  19.513s  door crashes") else panic("the door didn't crash")
    expect lines[crash + 1..crash + 8] == [
      "  19.639s  door restarts from its checkpoint after choice 12, and asks for everyone's records",
      "  19.659s  door gets back 3 choices",
      "  19.659s  door has replayed 3 choices",
      "            13. from car: let passengers in at floor 1",
      "            14. sensed: door open at floor 1",
      "            15. sensed: door shut at floor 1",
      "  19.668s  door writes a checkpoint after choice 16",
    ]

    expect lines.has("Writes to flash                          11")
    expect lines.has("  checkpoints                             9")
    expect run_command(options).stdout.lines()
      == lines.filter(line => not line.contains(" acts: ") and not line.contains(" writes a "))
  })
}

test "runs with --short-counts, and one without it, print exactly this" with scenarios {
  (options, stdout) = each(
    (
      "--floors 2 --passengers 1 --crashes 0 --show actions --short-counts",
      printout("short_counts_no_crashes"),
    ),
    (
      "--floors 20 --passengers 2000 --crashes 0 --checkpoint 50 --show summary --short-counts",
      printout("short_counts_checkpoints"),
    ),
    (
      "--floors 254 --passengers 30 --crashes 0 --tolerate 3 --loss 40 --seed 7"
        + " --show summary --short-counts",
      printout("short_counts_tallest"),
    ),
    (
      "--floors 3 --passengers 0 --crashes 3 --tolerate 1 --seed 2 --show flash --short-counts",
      printout("short_counts_flash_idle"),
    ),
    (
      "--floors 2 --passengers 1 --crashes 1 --checkpoint 2 --seed 4 --show flash --short-counts",
      printout("short_counts_flash_restart"),
    ),
    (
      "--floors 5 --passengers 30 --crashes 6 --checkpoint 10 --seed 12 --show summary",
      printout("full_counts"),
    ),
  )

  with_tool(() => { expect run_command(options) == CommandResult { stdout } })
}

test "the most records held counts the empty places too" with scenarios {
  set_time_limit(120s)
  (options, stdout) = each(
    ("--floors 254 --passengers 200000 --crashes 0 --checkpoint 50", printout("memory_tallest")),
    ("--floors 8 --passengers 20000 --crashes 0 --checkpoint 50", printout("memory_eight_floors")),
    (
      "--floors 5 --passengers 30 --crashes 6 --checkpoint 10 --seed 4",
      printout("memory_with_crashes"),
    ),
  )

  with_tool(() => {
    expect run_command("{options} --show summary") == CommandResult { stdout }
  })
}
