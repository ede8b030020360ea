// These tests run the real main on a simulated machine. They're grouped by behavior: the options,
// runs and their replays, halts, checkpoints, the flash table and short counts.
import server/scenarios { CommandResult, run_command }

const printouts: [(Str, Str)] = embed "printouts/"

// Returns the whole output of a run, from printouts/NAME.txt.
fn printout(name: Str) -> Str {
  printouts.first_where(((file, _)) => file == "{name}.txt")?.1 else panic("no such printout")
}

fn with_tool(scene: fn()) { scenarios.run(main, autostart: false, scene) }

// Expects exactly that output and exit code, and nothing on standard error.
fn expect_run(options: Str, stdout: Str, exit_code: u8 = 0) {
  with_tool(() => {
    expect run_command(options) == CommandResult { exit_code, stdout }
  })
}

// The run in printouts/two_crashes.txt, which several tests vary.
const two_crashes = "--floors 2 --passengers 1 --crashes 2 --seed 3"

// The options

test "--help gives each option with its range and its default" with scenarios {
  expect_run("--help", printout("help"))
}

test "with no options, it prints the replays of four crashes in a building of four floors"
    with scenarios {
  expect_run("", printout("defaults"))
}

test "settings that can't work are refused with 2" with scenarios {
  (options, message) = each(
    ("--tolerate 6", "--tolerate must be less than the 6 controllers"),
    ("--overlap 7", "--overlap can't be more than the 6 controllers"),
    ("--tolerate 0", "crashes need an --overlap of at least 1, or else use --crashes 0"),
    ("--floors 0", "--floors must be 1 to 254"),
    ("--floors 255", "--floors must be 1 to 254"),
    ("--loss 100", "--loss must be 0 to 99"),
    ("--checkpoint 1", "--checkpoint must be 2 to 4294967295"),
    ("--checkpoint 4294967296", "--checkpoint must be 2 to 4294967295"),
  )

  with_tool(() => {
    expect run_command(options)
      == CommandResult { exit_code: 2, stderr: "rebuild: {message} (see --help)\n" }
  })
}

test "the settings at the edges work" with scenarios {
  options = each("--tolerate 5", "--tolerate 0 --crashes 0", "--floors 1", "--passengers 0")
  with_tool(() => {
    expect run_command(options).stdout.ends_with("no rule was broken.\n")
  })
}

test "in a building of any height, the options that count controllers go as far as it does"
    with scenarios {
  set_time_limit(120s)
  with_tool(() => {
    for floors in 1..=254 {
      controllers = floors + 2
      for (option, most) in [("--overlap", controllers), ("--tolerate", controllers - 1)] {
        options = "--floors {floors} --passengers 0 --crashes 0 {option}"
        expect run_command("{options} {most}").exit_code == 0

        refused = run_command("{options} {most + 1}")
        expect refused.exit_code == 2 and refused.stderr.starts_with("rebuild: {option} ")
      }
    }
  })
}

test "the tallest building takes an overlap of all 256 controllers, and no more" with scenarios {
  with_tool(() => {
    expect run_command("--floors 254 --overlap 256 --passengers 1 --crashes 1 --show summary")
      == CommandResult { stdout: printout("tallest_overlap") }

    refused = run_command(each("--floors 254 --overlap 257", "--floors 253 --overlap 256"))
    expect refused.exit_code == 2 and refused.stdout == "" and refused.stderr.contains("--overlap")
  })
}

test "less detail only leaves lines out" with scenarios {
  with_tool(() => {
    lines = printout("two_crashes").lines()
    expect run_command(two_crashes).stdout.lines()
      == lines.filter(line => not line.contains(" acts: "))

    totals = lines.find_where(line => line.starts_with("Passengers")) else panic("no totals")
    expect run_command("{two_crashes} --show summary").stdout.lines()
      == lines[..2] + lines[totals..]
  })
}

// Runs and their replays

test "with no crashes, records still cost bytes, and pooling and flash cost none" with scenarios {
  expect_run(
    "--floors 3 --passengers 2 --crashes 0 --seed 1 --show actions",
    printout("no_crashes"),
  )
}

test "retries get everyone picked up, though most frames are lost" with scenarios {
  expect_run(
    "--floors 6 --passengers 40 --crashes 0 --tolerate 3 --loss 60 --seed 1 --show summary",
    printout("heavy_loss"),
  )
}

test "a crashed controller replays its choices in order, and repeats no action" with scenarios {
  expect_run("--floors 2 --passengers 2 --crashes 1 --seed 5 --show actions", printout("one_crash"))
}

test "two controllers that are down at once both get their choices back" with scenarios {
  expect_run("{two_crashes} --show actions", printout("two_crashes"))
}

test "a controller that crashes again and again replays the same choices each time" with scenarios {
  expect_run(
    "--floors 2 --passengers 3 --crashes 3 --tolerate 1 --loss 0 --seed 211 --show actions",
    printout("repeated_crashes"),
  )
}

test "a replay that a crash cuts short is printed, and doesn't count as completed" with scenarios {
  expect_run(
    "--floors 2 --passengers 2 --crashes 6 --loss 40 --seed 4530",
    printout("replay_cut_short_by_crash"),
  )
}

// Halts

test "failures past the limit end the run with 1" with scenarios {
  with_tool(() => {
    ended = run_command("--tolerate 0 --overlap 1")
    expect ended.exit_code == 1 and ended.stderr == ""
    expect ended.stdout.contains("halts: too many controllers have lost their records at once\n")
    expect ended.stdout.ends_with("a controller halted rather than guess.\n")
  })
}

test "a controller that halts replays nothing, and the summary is still printed" with scenarios {
  expect_run(
    "--floors 1 --passengers 1 --crashes 1 --tolerate 0 --overlap 1 --seed 1 --show actions",
    printout("halt_with_no_tolerance"),
    exit_code: 1,
  )
}

test "a replay that's under way at a halt is printed as far as it got" with scenarios {
  expect_run(
    "--floors 2 --passengers 2 --tolerate 1 --overlap 2 --crashes 6 --loss 30 --seed 5595",
    printout("replay_cut_short_by_halt"),
    exit_code: 1,
  )
}

test "failures past the limit halt nobody, if one finishes pooling before it hears of the other"
    with scenarios {
  expect_run(
    "--floors 2 --passengers 2 --crashes 2 --tolerate 1 --overlap 2 --seed 708",
    printout("past_the_limit_unnoticed"),
  )
}

// Checkpoints

test "a checkpoint that nobody reaches adds four rows, which measure the whole run's memory"
    with scenarios {
  lines = printout("two_crashes").split('\n').filter(line => not line.contains(" acts: "))
  frames = lines.find_where(line => line.starts_with("Frames sent")) else panic("no such row")
  pooling = lines.find_where(line => line.starts_with("  pooling")) else panic("no such row")
  memory_rows = [
    "  checkpoints                           0",
    "Most records held                       9",
    "Most messages kept                      2",
  ]
  last_row = "  for checkpoints                       0"
  expected =
    lines[..frames] + memory_rows + lines[frames..=pooling] + [last_row] + lines[pooling + 1..]
  expect_run("{two_crashes} --checkpoint 1000", expected.join("\n"))
}

test "a checkpoint that nobody reaches changes no other line, through many crashes" with scenarios {
  with_tool(() => {
    options = "--passengers 20 --crashes 12 --seed {each(1..5)} --show actions"
    labels = ["  checkpoints", "Most records held", "Most messages kept", "  for checkpoints"]
    lines = run_command("{options} --checkpoint 4294967295").stdout.lines()
    expect lines.filter(line => not labels.any(label => line.starts_with(label)))
      == run_command(options).stdout.lines()
  })
}

test "a checkpoint is written after the actions before it, and a restart starts from it"
    with scenarios {
  expect_run(
    "--floors 2 --passengers 3 --crashes 2 --seed 8 --checkpoint 4 --show actions",
    printout("checkpoints_and_restarts"),
  )
}

test "writes and restarts from checkpoints are told of, and replays keep their numbers"
    with scenarios {
  with_tool(() => {
    options = "--floors 2 --passengers 6 --crashes 2 --seed 8 --checkpoint 4"
    lines = run_command("{options} --show actions").stdout.lines()
    crash = lines.find("  19.513s  door crashes") else panic("the door didn't crash")
    expect lines[crash + 1..crash + 8] == [
      "  19.639s  door restarts from its checkpoint after choice 12, and asks for everyone's records",
      "  19.659s  door gets back 3 choices",
      "  19.659s  door has replayed 3 choices",
      "            13. from car: let passengers in at floor 1",
      "            14. sensed: door open at floor 1",
      "            15. sensed: door shut at floor 1",
      "  19.668s  door writes a checkpoint after choice 16",
    ]

    expect lines.has("Writes to flash                          11")
    expect lines.has("  checkpoints                             9")
    expect run_command(options).stdout.lines()
      == lines.filter(line => not line.contains(" acts: ") and not line.contains(" writes a "))
  })
}

test "the most records held counts the empty places too" with scenarios {
  set_time_limit(120s)
  (options, name) = each(
    // Nearly half of the 9,491 places are empty.
    ("--floors 254 --passengers 200000 --crashes 0 --checkpoint 50", "memory_tallest"),
    // The controllers write 1,050 checkpoints, and hold as many records as README.md's longer run.
    ("--floors 8 --passengers 20000 --crashes 0 --checkpoint 50", "memory_eight_floors"),
    // Here the histories are also rebuilt by pooling.
    ("--floors 5 --passengers 30 --crashes 6 --checkpoint 10 --seed 4", "memory_with_crashes"),
  )

  expect_run("{options} --show summary", printout(name))
}

// The flash table

test "--show flash prints a row for each controller, and nothing else" with scenarios {
  expect_run(
    "--floors 3 --passengers 700 --crashes 9 --seed 13 --show flash",
    printout("flash_without_checkpoints"),
  )
}

test "--show flash puts commas in large counts" with scenarios {
  with_tool(() => {
    expect run_command("--floors 1 --passengers 2000 --crashes 0 --show flash").stdout.lines()[4]
      == "door          3,756            0         0               0"
  })
}

test "--show flash counts a checkpoint for every N choices that a controller made" with scenarios {
  (options, name) = each(
    // The car's and the landing's come at their very last choices, and are still written.
    ("--floors 1 --passengers 1 --crashes 0 --checkpoint 2", "flash_one_checkpoint_each"),
    // Landing 3 makes too few choices to write any.
    ("--floors 3 --passengers 8 --crashes 0 --seed 3 --checkpoint 4", "flash_uneven_work"),
  )

  expect_run("{options} --show flash", printout(name))
}

test "--show flash counts only the choices after a checkpoint as a replay" with scenarios {
  (options, name) = each(
    // The door has made 16 choices, and replays 3.
    ("--floors 2 --passengers 6 --crashes 2 --seed 8 --checkpoint 4", "flash_two_restarts"),
    // The door gets back nothing that's after its checkpoint.
    ("--floors 2 --passengers 6 --crashes 1 --seed 4 --checkpoint 3", "flash_nothing_to_replay"),
  )

  expect_run("{options} --show flash", printout(name))
}

test "--show flash prints its table after a halt, which a checkpoint doesn't prevent"
    with scenarios {
  options = "--floors 1 --passengers 1 --crashes 1 --tolerate 0 --overlap 1 --seed 4 --checkpoint 3"
  expect_run("{options} --show flash", printout("flash_halt"), exit_code: 1)
}

// Short counts

test "with no crashes, short counts take no bytes" with scenarios {
  (options, name) = each(
    // The timeline is printed too.
    ("--floors 2 --passengers 1 --show actions", "short_counts_no_crashes"),
    // News of checkpoints shares the kind's byte with the form of the counts.
    ("--floors 20 --passengers 2000 --checkpoint 50 --show summary", "short_counts_checkpoints"),
    // Full counts would take 256 bytes on each frame, and on each retry.
    (
      "--floors 254 --passengers 30 --tolerate 3 --loss 40 --seed 7 --show summary",
      "short_counts_tallest",
    ),
  )

  expect_run("{options} --crashes 0 --short-counts", printout(name))
}

test "controllers recover with short counts" with scenarios {
  (options, name) = each(
    // The door restarts three times, with no messages to help the group agree on the counts.
    ("--floors 3 --passengers 0 --crashes 3 --tolerate 1 --seed 2", "short_counts_flash_idle"),
    // The door restarts from a checkpoint.
    ("--floors 2 --passengers 1 --crashes 1 --checkpoint 2 --seed 4", "short_counts_flash_restart"),
  )

  expect_run("{options} --show flash --short-counts", printout(name))
}

test "short counts still work past 511 restarts, when their total takes another byte"
    with scenarios {
  set_time_limit(120s)
  expect_run(
    "--floors 8 --passengers 2000 --crashes 1500 --checkpoint 20 --short-counts --show summary",
    printout("short_counts_many_restarts"),
  )
}

// Its 608 frames have 7 counts each, which makes 4,256 bytes.
test "without --short-counts, every frame has every count, even after restarts" with scenarios {
  expect_run(
    "--floors 5 --passengers 30 --crashes 6 --checkpoint 10 --seed 12 --show summary",
    printout("full_counts"),
  )
}
