// These tests run the real main on a simulated machine.
import server/scenarios { CommandResult, run_command }

fn with_tool(scene: fn()) { scenarios.run(main, autostart: false, scene) }

const small_run = """
  A car, a door and 2 landings, built to survive 2 failures at once. Seed 3.

     0.013s  landing 2 acts: lamp on at floor 2
     0.016s  car acts: drive to floor 2
     1.042s  door acts: open the door at floor 2
     2.085s  door acts: close the door at floor 2
     2.123s  landing 2 acts: lamp off at floor 2
     4.085s  door crashes
     4.246s  car crashes
     4.319s  door restarts, and asks for everyone's records
     4.355s  car restarts, and asks for everyone's records
     4.393s  door gets back 2 choices, and abandons 1 that no survivor knew of
     4.402s  car gets back 2 choices
     4.402s  car has replayed 2 choices
               1. from landing 2: call to floor 2
               2. sensed: car stopped at floor 2
     4.405s  door has replayed 2 choices
               1. from car: let passengers in at floor 2
               2. sensed: door open at floor 2

  Passengers                              1
    picked up                             1
  Outside actions                         5
  Choices made                           10
    replayed                              4
    abandoned                             1
  Crashes                                 2
    most failed at once                   2
    replays completed                     2
  Writes to flash                         2
  Frames sent                            52
    lost                                  4
  Bytes of messages and their receipts   72
  Extra bytes carried                   740
    records attached to messages         56
    records sent ahead of actions       204
    restart counts                      208
    pooling after crashes               272

  Every controller is running, and no rule was broken.

  """

test "a run prints each replay and the extra bytes" with scenarios {
  with_tool(() => {
    expect run_command("--floors 2 --passengers 1 --crashes 2 --seed 3 --show actions")
      == CommandResult { stdout: small_run }
  })
}

test "less detail only leaves lines out" with scenarios {
  with_tool(() => {
    options = "--floors 2 --passengers 1 --crashes 2 --seed 3"
    lines = small_run.lines()
    expect run_command(options).stdout.lines() == lines.filter(line => not line.contains(" acts: "))

    totals = lines.find_where(line => line.starts_with("Passengers")) else panic("no totals")
    expect run_command("{options} --show summary").stdout.lines() == lines[..2] + lines[totals..]
  })
}

test "failures past the limit end the run with 1" with scenarios {
  with_tool(() => {
    ended = run_command("--tolerate 0 --overlap 1")
    expect ended.exit_code == 1 and ended.stderr == ""
    expect ended.stdout.contains("halts: too many controllers have lost their records at once\n")
    expect ended.stdout.ends_with("a controller halted rather than guess.\n")
  })
}

test "a replay that's under way at a halt is printed as far as it got" with scenarios {
  with_tool(() => {
    options = "--floors 2 --passengers 2 --tolerate 1 --overlap 2 --crashes 6 --loss 30 --seed 5595"
    lines = run_command(options).stdout.lines()
    halt = lines.find_where(line => line.contains(" halts: ")) else panic("nobody halted")
    expect lines[halt + 1..halt + 4] == [
      "   4.654s  landing 2 is cut short after replaying 1 choice",
      "             1. sensed: button pressed at floor 2",
      "",
    ]
  })
}

test "settings that can't work are refused with 2" with scenarios {
  (options, message) = each(
    ("--tolerate 6", "--tolerate must be less than the 6 controllers"),
    ("--overlap 7", "--overlap can't be more than the 6 controllers"),
    ("--tolerate 0", "crashes need an --overlap of at least 1, or else use --crashes 0"),
    ("--floors 0", "--floors must be 1 to 254"),
    ("--floors 255", "--floors must be 1 to 254"),
    ("--loss 100", "--loss must be 0 to 99"),
    ("--checkpoint 1", "--checkpoint must be 2 to 4294967295"),
    ("--checkpoint 4294967296", "--checkpoint must be 2 to 4294967295"),
  )

  with_tool(() => {
    expect run_command(options)
      == CommandResult { exit_code: 2, stderr: "rebuild: {message} (see --help)\n" }
  })
}

test "the settings at the edges work" with scenarios {
  options = each("--tolerate 5", "--tolerate 0 --crashes 0", "--floors 1", "--passengers 0")
  with_tool(() => {
    expect run_command(options).stdout.ends_with("no rule was broken.\n")
  })
}

test "in a building of any height, the options that count controllers go as far as it does"
    with scenarios {
  set_time_limit(120s)
  with_tool(() => {
    for floors in 1..=254 {
      controllers = floors + 2
      for (option, most) in [("--overlap", controllers), ("--tolerate", controllers - 1)] {
        options = "--floors {floors} --passengers 0 --crashes 0 {option}"
        expect run_command("{options} {most}").exit_code == 0

        refused = run_command("{options} {most + 1}")
        expect refused.exit_code == 2 and refused.stderr.starts_with("rebuild: {option} ")
      }
    }
  })
}

const tallest_overlap_run = """
  A car, a door and 254 landings, built to survive 2 failures at once. Seed 1.

  Passengers                                  1
    picked up                                 1
  Outside actions                             5
  Choices made                                9
    replayed                                  1
    abandoned                                 1
  Crashes                                     1
    most failed at once                       1
    replays completed                         1
  Writes to flash                             1
  Frames sent                               668
    lost                                     64
  Bytes of messages and their receipts       55
  Extra bytes carried                   174,189
    records attached to messages             50
    records sent ahead of actions           272
    restart counts                      171,008
    pooling after crashes                 2,859

  Every controller is running, and no rule was broken.

  """

test "the tallest building takes an overlap of all 256 controllers, and no more" with scenarios {
  with_tool(() => {
    expect run_command("--floors 254 --overlap 256 --passengers 1 --crashes 1 --show summary")
      == CommandResult { stdout: tallest_overlap_run }

    refused = run_command(each("--floors 254 --overlap 257", "--floors 253 --overlap 256"))
    expect refused.exit_code == 2 and refused.stdout == "" and refused.stderr.contains("--overlap")
  })
}

const no_crashes_run = """
  A car, a door and 3 landings, built to survive 2 failures at once. Seed 1.

     0.012s  landing 1 acts: lamp on at floor 1
     0.076s  door acts: open the door at floor 1
     1.091s  door acts: close the door at floor 1
     1.125s  landing 1 acts: lamp off at floor 1
     3.302s  landing 3 acts: lamp on at floor 3
     3.316s  car acts: drive to floor 3
     5.338s  door acts: open the door at floor 3
     6.387s  landing 3 acts: lamp off at floor 3
     6.413s  door acts: close the door at floor 3

  Passengers                                2
    picked up                               2
  Outside actions                           9
  Choices made                             15
    replayed                                0
    abandoned                               0
  Crashes                                   0
    most failed at once                     0
    replays completed                       0
  Writes to flash                           0
  Frames sent                              66
    lost                                    9
  Bytes of messages and their receipts     98
  Extra bytes carried                   1,043
    records attached to messages          139
    records sent ahead of actions         574
    restart counts                        330
    pooling after crashes                   0

  Every controller is running, and no rule was broken.

  """

const heavy_loss_run = """
  A car, a door and 6 landings, built to survive 3 failures at once. Seed 1.

  Passengers                                40
    picked up                               40
  Outside actions                           95
  Choices made                             152
    replayed                                 0
    abandoned                                0
  Crashes                                    0
    most failed at once                      0
    replays completed                        0
  Writes to flash                            0
  Frames sent                            3,219
    lost                                 1,965
  Bytes of messages and their receipts   3,866
  Extra bytes carried                   75,177
    records attached to messages         6,461
    records sent ahead of actions       42,964
    restart counts                      25,752
    pooling after crashes                    0

  Every controller is running, and no rule was broken.

  """

const one_crash_run = """
  A car, a door and 2 landings, built to survive 2 failures at once. Seed 5.

     0.016s  landing 1 acts: lamp on at floor 1
     0.022s  door acts: open the door at floor 1
     1.038s  door acts: close the door at floor 1
     1.043s  landing 1 acts: lamp off at floor 1
     3.225s  landing 2 acts: lamp on at floor 2
     3.255s  car acts: drive to floor 2
     4.267s  door acts: open the door at floor 2
     5.300s  door acts: close the door at floor 2
     5.310s  landing 2 acts: lamp off at floor 2
     7.300s  door crashes
     7.463s  door restarts, and asks for everyone's records
     7.500s  door gets back 5 choices, and abandons 1 that no survivor knew of
     7.500s  door has replayed 5 choices
               1. from car: let passengers in at floor 1
               2. sensed: door open at floor 1
               3. sensed: door shut at floor 1
               4. from car: let passengers in at floor 2
               5. sensed: door open at floor 2

  Passengers                                2
    picked up                               2
  Outside actions                           9
  Choices made                             16
    replayed                                5
    abandoned                               1
  Crashes                                   1
    most failed at once                     1
    replays completed                       1
  Writes to flash                           1
  Frames sent                              65
    lost                                    3
  Bytes of messages and their receipts    101
  Extra bytes carried                   1,055
    records attached to messages          140
    records sent ahead of actions         431
    restart counts                        260
    pooling after crashes                 224

  Every controller is running, and no rule was broken.

  """

const repeated_crashes_run = """
  A car, a door and 2 landings, built to survive 1 failure at once. Seed 211.

     0.014s  landing 2 acts: lamp on at floor 2
     0.019s  car acts: drive to floor 2
     1.019s  car crashes
     1.043s  door acts: open the door at floor 2
     1.120s  car restarts, and asks for everyone's records
     1.135s  car gets back 2 choices
     1.136s  car has replayed 2 choices
               1. from landing 2: call to floor 2
               2. sensed: car stopped at floor 2
     1.136s  car crashes
     1.406s  car restarts, and asks for everyone's records
     1.418s  car gets back 2 choices, and abandons 1 that no survivor knew of
     1.418s  car has replayed 2 choices
               1. from landing 2: call to floor 2
               2. sensed: car stopped at floor 2
     1.418s  car crashes
     1.585s  car restarts, and asks for everyone's records
     1.601s  car gets back 2 choices, and abandons 1 that no survivor knew of
     1.602s  car has replayed 2 choices
               1. from landing 2: call to floor 2
               2. sensed: car stopped at floor 2
     2.053s  door acts: close the door at floor 2
     2.064s  landing 2 acts: lamp off at floor 2
     2.722s  landing 1 acts: lamp on at floor 1
     4.070s  car acts: drive to floor 1
     4.695s  landing 2 acts: lamp on at floor 2
     5.087s  door acts: open the door at floor 1
     6.099s  door acts: close the door at floor 1
     6.104s  landing 1 acts: lamp off at floor 1
     8.111s  car acts: drive to floor 2
     9.128s  door acts: open the door at floor 2
    10.139s  door acts: close the door at floor 2
    10.148s  landing 2 acts: lamp off at floor 2

  Passengers                              3
    picked up                             3
  Outside actions                        15
  Choices made                           27
    replayed                              6
    abandoned                             2
  Crashes                                 3
    most failed at once                   1
    replays completed                     3
  Writes to flash                         3
  Frames sent                            66
    lost                                  0
  Bytes of messages and their receipts  150
  Extra bytes carried                   714
    records attached to messages        139
    records sent ahead of actions       155
    restart counts                      264
    pooling after crashes               156

  Every controller is running, and no rule was broken.

  """

const one_crash_too_many_run = """
  A car, a door and 1 landing, built to survive 0 failures at once. Seed 1.

     0.000s  landing 1 acts: lamp on at floor 1
     0.016s  door acts: open the door at floor 1
     1.016s  door acts: close the door at floor 1
     1.047s  landing 1 acts: lamp off at floor 1
     3.016s  door crashes
     3.261s  door restarts, and asks for everyone's records
     3.305s  door halts: too many controllers have lost their records at once

  Passengers                             1
    picked up                            1
  Outside actions                        4
  Choices made                           6
    replayed                             0
    abandoned                            0
  Crashes                                1
    most failed at once                  1
    replays completed                    0
  Writes to flash                        1
  Frames sent                           15
    lost                                 2
  Bytes of messages and their receipts  52
  Extra bytes carried                   89
    records attached to messages        10
    records sent ahead of actions        0
    restart counts                      45
    pooling after crashes               34

  The failures went past the limit, so a controller halted rather than guess.

  """

// No frame in these runs is stale when it arrives, so what a controller does about stale frames
// mustn't change them.
test "runs without a stale frame print exactly this" with scenarios {
  (options, exit_code, stdout) = each(
    ("--floors 3 --passengers 2 --crashes 0 --seed 1 --show actions", 0, no_crashes_run),
    (
      "--floors 6 --passengers 40 --crashes 0 --tolerate 3 --loss 60 --seed 1 --show summary",
      0,
      heavy_loss_run,
    ),
    ("--floors 2 --passengers 2 --crashes 1 --seed 5 --show actions", 0, one_crash_run),
    (
      "--floors 2 --passengers 3 --crashes 3 --tolerate 1 --loss 0 --seed 211 --show actions",
      0,
      repeated_crashes_run,
    ),
    (
      "--floors 1 --passengers 1 --crashes 1 --tolerate 0 --overlap 1 --seed 1 --show actions",
      1,
      one_crash_too_many_run,
    ),
  )

  with_tool(() => {
    expect run_command(options) == CommandResult { exit_code, stdout }
  })
}

const flash_without_checkpoints = """
  A car, a door and 3 landings, built to survive 2 failures at once. Seed 13.

  Controller  Choices  Checkpoints  Restarts  Longest replay
  car             948            0         2             562
  door            957            0         3             845
  landing 1       204            0         1              43
  landing 2       208            0         2             208
  landing 3       226            0         1             196

  Every controller is running, and no rule was broken.

  """

test "--show flash prints a row for each controller, and nothing else" with scenarios {
  with_tool(() => {
    expect run_command("--floors 3 --passengers 700 --crashes 9 --seed 13 --show flash")
      == CommandResult { stdout: flash_without_checkpoints }
    expect run_command("--floors 1 --passengers 2000 --crashes 0 --show flash").stdout.lines()[4]
      == "door          3,756            0         0               0"
  })
}

const one_landing_flash = """
  A car, a door and 1 landing, built to survive 2 failures at once. Seed 1.

  Controller  Choices  Checkpoints  Restarts  Longest replay
  car               2            1         0               0
  door              3            1         0               0
  landing 1         2            1         0               0

  Every controller is running, and no rule was broken.

  """

const three_landings_flash = """
  A car, a door and 3 landings, built to survive 2 failures at once. Seed 3.

  Controller  Choices  Checkpoints  Restarts  Longest replay
  car              18            4         0               0
  door             18            4         0               0
  landing 1         4            1         0               0
  landing 2         6            1         0               0
  landing 3         2            0         0               0

  Every controller is running, and no rule was broken.

  """

const two_restarts_flash = """
  A car, a door and 2 landings, built to survive 2 failures at once. Seed 8.

  Controller  Choices  Checkpoints  Restarts  Longest replay
  car              14            3         0               0
  door             16            4         1               3
  landing 1         6            1         1               2
  landing 2         4            1         0               0

  Every controller is running, and no rule was broken.

  """

const nothing_to_replay_flash = """
  A car, a door and 2 landings, built to survive 2 failures at once. Seed 4.

  Controller  Choices  Checkpoints  Restarts  Longest replay
  car               8            2         0               0
  door             10            3         1               0
  landing 1         4            1         0               0
  landing 2         2            0         0               0

  Every controller is running, and no rule was broken.

  """

const halted_flash = """
  A car, a door and 1 landing, built to survive 0 failures at once. Seed 4.

  Controller  Choices  Checkpoints  Restarts  Longest replay
  car               2            0         0               0
  door              3            1         1               0
  landing 1         2            0         0               0

  The failures went past the limit, so a controller halted rather than guess.

  """

test "--show flash counts the checkpoints that each controller wrote" with scenarios {
  (options, exit_code, stdout) = each(
    ("--floors 1 --passengers 1 --crashes 0 --checkpoint 2", 0, one_landing_flash),
    ("--floors 3 --passengers 8 --crashes 0 --seed 3 --checkpoint 4", 0, three_landings_flash),
    ("--floors 2 --passengers 6 --crashes 2 --seed 8 --checkpoint 4", 0, two_restarts_flash),
    ("--floors 2 --passengers 6 --crashes 1 --seed 4 --checkpoint 3", 0, nothing_to_replay_flash),
    (
      "--floors 1 --passengers 1 --crashes 1 --tolerate 0 --overlap 1 --seed 4 --checkpoint 3",
      1,
      halted_flash,
    ),
  )

  with_tool(() => {
    expect run_command("{options} --show flash") == CommandResult { exit_code, stdout }
  })
}

const unreached_checkpoint_run = """
  A car, a door and 2 landings, built to survive 2 failures at once. Seed 3.

     4.085s  door crashes
     4.246s  car crashes
     4.319s  door restarts, and asks for everyone's records
     4.355s  car restarts, and asks for everyone's records
     4.393s  door gets back 2 choices, and abandons 1 that no survivor knew of
     4.402s  car gets back 2 choices
     4.402s  car has replayed 2 choices
               1. from landing 2: call to floor 2
               2. sensed: car stopped at floor 2
     4.405s  door has replayed 2 choices
               1. from car: let passengers in at floor 2
               2. sensed: door open at floor 2

  Passengers                              1
    picked up                             1
  Outside actions                         5
  Choices made                           10
    replayed                              4
    abandoned                             1
  Crashes                                 2
    most failed at once                   2
    replays completed                     2
  Writes to flash                         2
    checkpoints                           0
  Most records held                       9
  Most messages kept                      2
  Frames sent                            52
    lost                                  4
  Bytes of messages and their receipts   72
  Extra bytes carried                   740
    records attached to messages         56
    records sent ahead of actions       204
    restart counts                      208
    pooling after crashes               272
    for checkpoints                       0

  Every controller is running, and no rule was broken.

  """

test "a checkpoint that nobody reaches only adds four rows" with scenarios {
  with_tool(() => {
    expect run_command("--floors 2 --passengers 1 --crashes 2 --seed 3 --checkpoint 1000")
      == CommandResult { stdout: unreached_checkpoint_run }

    options = "--passengers 20 --crashes 12 --seed {each(1..5)} --show actions"
    labels = ["  checkpoints", "Most records held", "Most messages kept", "  for checkpoints"]
    lines = run_command("{options} --checkpoint 4294967295").stdout.lines()
    expect lines.filter(line => not labels.any(label => line.starts_with(label)))
      == run_command(options).stdout.lines()
  })
}

test "writes and restarts from checkpoints are told of, and replays keep their numbers"
    with scenarios {
  with_tool(() => {
    options = "--floors 2 --passengers 6 --crashes 2 --seed 8 --checkpoint 4"
    lines = run_command("{options} --show actions").stdout.lines()
    crash = lines.find("  19.513s  door crashes") else panic("the door didn't crash")
    expect lines[crash + 1..crash + 8] == [
      "  19.639s  door restarts from its checkpoint after choice 12, and asks for everyone's records",
      "  19.659s  door gets back 3 choices",
      "  19.659s  door has replayed 3 choices",
      "            13. from car: let passengers in at floor 1",
      "            14. sensed: door open at floor 1",
      "            15. sensed: door shut at floor 1",
      "  19.668s  door writes a checkpoint after choice 16",
    ]

    expect lines.has("Writes to flash                          11")
    expect lines.has("  checkpoints                             9")
    expect run_command(options).stdout.lines()
      == lines.filter(line => not line.contains(" acts: ") and not line.contains(" writes a "))
  })
}

const short_small_run = """
  A car, a door and 2 landings, built to survive 2 failures at once. Seed 1.

     0.012s  landing 1 acts: lamp on at floor 1
     0.111s  door acts: open the door at floor 1
     1.133s  landing 1 acts: lamp off at floor 1
     1.151s  door acts: close the door at floor 1

  Passengers                              1
    picked up                             1
  Outside actions                         4
  Choices made                            7
    replayed                              0
    abandoned                             0
  Crashes                                 0
    most failed at once                   0
    replays completed                     0
  Writes to flash                         0
  Frames sent                            27
    lost                                  3
  Bytes of messages and their receipts   46
  Extra bytes carried                   266
    records attached to messages         70
    records sent ahead of actions       196
    restart counts                        0
    pooling after crashes                 0

  Every controller is running, and no rule was broken.

  """

const short_checkpoints_run = """
  A car, a door and 20 landings, built to survive 2 failures at once. Seed 1.

  Passengers                              2,000
    picked up                             2,000
  Outside actions                         2,090
  Choices made                            3,344
    replayed                                  0
    abandoned                                 0
  Crashes                                     0
    most failed at once                       0
    replays completed                         0
  Writes to flash                            50
    checkpoints                              50
  Most records held                         917
  Most messages kept                        437
  Frames sent                            14,087
    lost                                  1,400
  Bytes of messages and their receipts   23,727
  Extra bytes carried                   216,044
    records attached to messages         36,175
    records sent ahead of actions       160,304
    restart counts                            0
    pooling after crashes                     0
    for checkpoints                      19,565

  Every controller is running, and no rule was broken.

  """

const short_tall_run = """
  A car, a door and 254 landings, built to survive 3 failures at once. Seed 7.

  Passengers                                30
    picked up                               30
  Outside actions                          140
  Choices made                             224
    replayed                                 0
    abandoned                                0
  Crashes                                    0
    most failed at once                      0
    replays completed                        0
  Writes to flash                            0
  Frames sent                            2,723
    lost                                 1,113
  Bytes of messages and their receipts   3,238
  Extra bytes carried                   36,065
    records attached to messages         4,127
    records sent ahead of actions       31,938
    restart counts                           0
    pooling after crashes                    0

  Every controller is running, and no rule was broken.

  """

const short_idle_flash = """
  A car, a door and 3 landings, built to survive 1 failure at once. Seed 2.

  Controller  Choices  Checkpoints  Restarts  Longest replay
  car               0            0         0               0
  door              1            0         3               0
  landing 1         0            0         0               0
  landing 2         0            0         0               0
  landing 3         0            0         0               0

  Every controller is running, and no rule was broken.

  """

const short_checkpoint_flash = """
  A car, a door and 2 landings, built to survive 2 failures at once. Seed 4.

  Controller  Choices  Checkpoints  Restarts  Longest replay
  car               2            1         0               0
  door              4            2         1               1
  landing 1         2            1         0               0
  landing 2         0            0         0               0

  Every controller is running, and no rule was broken.

  """

const full_counts_run = """
  A car, a door and 5 landings, built to survive 2 failures at once. Seed 12.

  Passengers                                30
    picked up                               30
  Outside actions                           59
  Choices made                              98
    replayed                                26
    abandoned                                1
  Crashes                                    6
    most failed at once                      2
    replays completed                        6
  Writes to flash                           12
    checkpoints                              6
  Most records held                         42
  Most messages kept                        15
  Frames sent                              608
    lost                                    63
  Bytes of messages and their receipts     729
  Extra bytes carried                   15,192
    records attached to messages           941
    records sent ahead of actions        3,768
    restart counts                       4,256
    pooling after crashes                5,345
    for checkpoints                        882

  Every controller is running, and no rule was broken.

  """

test "runs with --short-counts, and one without it, print exactly this" with scenarios {
  (options, stdout) = each(
    ("--floors 2 --passengers 1 --crashes 0 --show actions --short-counts", short_small_run),
    (
      "--floors 20 --passengers 2000 --crashes 0 --checkpoint 50 --show summary --short-counts",
      short_checkpoints_run,
    ),
    (
      "--floors 254 --passengers 30 --crashes 0 --tolerate 3 --loss 40 --seed 7"
        + " --show summary --short-counts",
      short_tall_run,
    ),
    (
      "--floors 3 --passengers 0 --crashes 3 --tolerate 1 --seed 2 --show flash --short-counts",
      short_idle_flash,
    ),
    (
      "--floors 2 --passengers 1 --crashes 1 --checkpoint 2 --seed 4 --show flash --short-counts",
      short_checkpoint_flash,
    ),
    (
      "--floors 5 --passengers 30 --crashes 6 --checkpoint 10 --seed 12 --show summary",
      full_counts_run,
    ),
  )

  with_tool(() => { expect run_command(options) == CommandResult { stdout } })
}

const tall_memory_run = """
  A car, a door and 254 landings, built to survive 2 failures at once. Seed 1.

  Passengers                               200,000
    picked up                              200,000
  Outside actions                           24,140
  Choices made                              38,624
    replayed                                     0
    abandoned                                    0
  Crashes                                        0
    most failed at once                          0
    replays completed                            0
  Writes to flash                              578
    checkpoints                                578
  Most records held                          9,491
  Most messages kept                         4,845
  Frames sent                              164,414
    lost                                    16,400
  Bytes of messages and their receipts     289,978
  Extra bytes carried                   44,689,175
    records attached to messages           412,607
    records sent ahead of actions        1,942,002
    restart counts                      42,089,984
    pooling after crashes                        0
    for checkpoints                        244,582

  Every controller is running, and no rule was broken.

  """

const eight_floors_memory_run = """
  A car, a door and 8 landings, built to survive 2 failures at once. Seed 1.

  Passengers                               20,000
    picked up                              20,000
  Outside actions                          32,965
  Choices made                             52,744
    replayed                                    0
    abandoned                                   0
  Crashes                                       0
    most failed at once                         0
    replays completed                           0
  Writes to flash                           1,050
    checkpoints                             1,050
  Most records held                           446
  Most messages kept                          184
  Frames sent                             222,190
    lost                                   22,116
  Bytes of messages and their receipts    392,236
  Extra bytes carried                   5,958,191
    records attached to messages          626,327
    records sent ahead of actions       2,647,215
    restart counts                      2,221,900
    pooling after crashes                       0
    for checkpoints                       462,749

  Every controller is running, and no rule was broken.

  """

const crashes_memory_run = """
  A car, a door and 5 landings, built to survive 2 failures at once. Seed 4.

  Passengers                                30
    picked up                               30
  Outside actions                           70
  Choices made                             116
    replayed                                30
    abandoned                                2
  Crashes                                    6
    most failed at once                      2
    replays completed                        6
  Writes to flash                           14
    checkpoints                              8
  Most records held                         46
  Most messages kept                        18
  Frames sent                              687
    lost                                    77
  Bytes of messages and their receipts     883
  Extra bytes carried                   16,918
    records attached to messages         1,236
    records sent ahead of actions        4,571
    restart counts                       4,809
    pooling after crashes                5,316
    for checkpoints                        986

  Every controller is running, and no rule was broken.

  """

test "the most records held counts the empty places too" with scenarios {
  set_time_limit(120s)
  (options, stdout) = each(
    ("--floors 254 --passengers 200000 --crashes 0 --checkpoint 50", tall_memory_run),
    ("--floors 8 --passengers 20000 --crashes 0 --checkpoint 50", eight_floors_memory_run),
    ("--floors 5 --passengers 30 --crashes 6 --checkpoint 10 --seed 4", crashes_memory_run),
  )

  with_tool(() => {
    expect run_command("{options} --show summary") == CommandResult { stdout }
  })
}
