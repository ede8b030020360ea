// What the cluster adds to its controllers. Its devices skip a repeat, and it asks the referee at
// every turn, which the tests show by sabotaging it.
import ./harness { Herald, deliver_all }
import ./link { Mark }
import ./storm { Gossip, Storm }

test "a replay doesn't make a device act again" {
  var storm = Storm.new(3, tolerance: 1, seed: 1)
  for word in 0..20 { storm.cluster.sense(0, Word(word)) }
  storm.calm_down()
  expect storm.cluster.take_notices().any(notice => notice.id == 0 and notice.news is :acted(_))

  storm.cluster.crash(0)
  storm.calm_down()
  expect storm.cluster.take_notices().map(notice => notice.news)
    is [:crashed, :restarted(0), :pooled(_, 0), :replayed(_, true)]
}

// Controller 0 has acted on one reading.
fn after_one_action() -> Cluster<Herald> {
  var cluster = Cluster.new([Herald {}, Herald {}], tolerance: 1)
  cluster.sense(0, 5)
  deliver_all(edit cluster)
  expect cluster.take_notices() == [Notice { id: 0, news: :acted(5) }]
  cluster
}

test "an action that's released too soon is caught, before its device acts" {
  var cluster = Cluster.new([Herald {}, Herald {}], tolerance: 0)
  cluster.audit = Audit.new(cluster.boards.map(board => board.flash.program), tolerance: 1)
  expect cluster.sense(0, 5) fails :action_at_risk
  expect cluster.take_notices().is_empty()
}

test "a recovery from a peer that has secretly lost its records is caught" {
  var cluster = after_one_action()
  cluster.boards[1] = Board.new(1, cluster.boards[1].firmware, Herald {})
  cluster.crash(0)
  cluster.restart(0)
  expect deliver_all(edit cluster) fails :action_at_risk
}

test "a program that does something else in its replay is caught" {
  var cluster = Storm.new(2, tolerance: 1, seed: 0).cluster
  cluster.sense(0, 1)
  deliver_all(edit cluster)
  cluster.crash(0)
  cluster.restart(0)
  cluster.boards[0].live_memory().program.digest = 1
  expect deliver_all(edit cluster) fails :replay_differs
}

test "an action that would reach its device out of turn is caught" {
  var cluster = after_one_action()
  cluster.boards[0].actions_done = 0
  cluster.sense(0, 6)
  expect deliver_all(edit cluster) fails :action_skipped
}

test "a checkpoint that's written too soon is caught, before it reaches flash" {
  var cluster = Cluster.new(List.filled(2, Gossip { id: 0, size: 2 }), tolerance: 0, interval: 1)
  cluster.audit = Audit.new(cluster.boards.map(board => board.flash.program), tolerance: 1)
  expect cluster.sense(0, 0) fails :checkpoint_at_risk
  expect cluster.boards[0].flash.checkpoint.choices == 0
}

test "a checkpoint that differs from its history is caught, at the first restart or a later one" {
  var storm = Storm.new(2, tolerance: 1, seed: 0, interval: 2)
  for _ in 0..each(0, 2) {
    for word in 0..20 { storm.cluster.sense(word % 2, Word(word)) }
    storm.calm_down()
    storm.cluster.crash(0)
    storm.calm_down()
  }

  for word in 0..20 { storm.cluster.sense(word % 2, Word(word)) }
  storm.calm_down()
  edit flash = storm.cluster.boards[0].flash
  match each(0..5) {
    0 => flash.program.digest = 0
    1 => flash.checkpoint.choices -= 1
    2 => flash.checkpoint.action_count += 1
    3 => flash.checkpoint.links[1].send(7)
    else => flash.checkpoint.links[1] =
      flash.checkpoint.links[1].as_of(Mark { ..flash.checkpoint.links[1].mark(), taken: 0 })
  }

  storm.cluster.crash(0)
  expect storm.cluster.restart(0) fails :checkpoint_differs
}
