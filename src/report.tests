import ./cluster { Replay }

test "a replay that's cut short can be the longest" {
  var totals = Totals {}
  long = Replay { first: 0, inputs: [:reading(5), :reading(6)] }
  short = Replay { first: 1, inputs: [:reading(6)] }
  totals.add(Notice { id: 1, news: :replayed(long, is_complete: false) })
  totals.add(Notice { id: 1, news: :replayed(short, is_complete: true) })
  expect totals.boards[1].longest_replay == 2
}
