// These tests run the real main on a simulated machine.
import server/scenarios { CommandResult, run_command }

fn with_tool(scene: fn()) { scenarios.run(main, autostart: false, scene) }

const small_run = """
  A car, a door and 2 landings, built to survive 2 failures at once. Seed 3.

     0.013s  landing 2 acts: lamp on at floor 2
     0.016s  car acts: drive to floor 2
     1.042s  door acts: open the door at floor 2
     2.085s  door acts: close the door at floor 2
     2.123s  landing 2 acts: lamp off at floor 2
     4.085s  door crashes
     4.246s  car crashes
     4.319s  door restarts, and asks for everyone's records
     4.355s  car restarts, and asks for everyone's records
     4.393s  door gets back 2 choices, and abandons 1 that no survivor knew of
     4.402s  car gets back 2 choices
     4.402s  car has replayed 2 choices
               1. from landing 2: call to floor 2
               2. sensed: car stopped at floor 2
     4.405s  door has replayed 2 choices
               1. from car: let passengers in at floor 2
               2. sensed: door open at floor 2

  Passengers                              1
    picked up                             1
  Outside actions                         5
  Choices made                           10
    replayed                              4
    abandoned                             1
  Crashes                                 2
    most failed at once                   2
    replays completed                     2
  Writes to flash                         2
  Frames sent                            52
    lost                                  4
  Bytes of messages and their receipts   72
  Extra bytes carried                   740
    records attached to messages         56
    records sent ahead of actions       204
    restart counts                      208
    pooling after crashes               272

  Every controller is running, and no rule was broken.

  """

test "a run prints each replay and the extra bytes" with scenarios {
  with_tool(() => {
    expect run_command("--floors 2 --passengers 1 --crashes 2 --seed 3 --show actions")
      == CommandResult { stdout: small_run }
  })
}

test "less detail only leaves lines out" with scenarios {
  with_tool(() => {
    options = "--floors 2 --passengers 1 --crashes 2 --seed 3"
    lines = small_run.lines()
    expect run_command(options).stdout.lines() == lines.filter(line => not line.contains(" acts: "))

    totals = lines.find_where(line => line.starts_with("Passengers")) else panic("no totals")
    expect run_command("{options} --show summary").stdout.lines() == lines[..2] + lines[totals..]
  })
}

test "failures past the limit end the run with 1" with scenarios {
  with_tool(() => {
    ended = run_command("--tolerate 0 --overlap 1")
    expect ended.exit_code == 1 and ended.stderr == ""
    expect ended.stdout.contains("halts: too many controllers have lost their records at once\n")
    expect ended.stdout.ends_with("a controller halted rather than guess.\n")
  })
}

test "a replay that's under way at a halt is printed as far as it got" with scenarios {
  with_tool(() => {
    options = "--floors 2 --passengers 2 --tolerate 1 --overlap 2 --crashes 6 --loss 30 --seed 5595"
    lines = run_command(options).stdout.lines()
    halt = lines.find_where(line => line.contains(" halts: ")) else panic("nobody halted")
    expect lines[halt + 1..halt + 4] == [
      "   4.672s  landing 2 is cut short after replaying 1 choice",
      "             1. sensed: button pressed at floor 2",
      "",
    ]
  })
}

test "settings that can't work are refused with 2" with scenarios {
  (options, message) = each(
    ("--tolerate 6", "--tolerate must be less than the 6 controllers"),
    ("--overlap 7", "--overlap can't be more than the 6 controllers"),
    ("--tolerate 0", "crashes need an --overlap of at least 1, or else use --crashes 0"),
    ("--floors 0", "--floors must be 1 to 254"),
    ("--floors 255", "--floors must be 1 to 254"),
    ("--loss 100", "--loss must be 0 to 99"),
  )

  with_tool(() => {
    expect run_command(options)
      == CommandResult { exit_code: 2, stderr: "rebuild: {message} (see --help)\n" }
  })
}

test "the settings at the edges work" with scenarios {
  options = each("--tolerate 5", "--tolerate 0 --crashes 0", "--floors 1", "--passengers 0")
  with_tool(() => {
    expect run_command(options).stdout.ends_with("no rule was broken.\n")
  })
}
