test "a replay that's cut short can be the longest" {
  var totals = Totals {}
  totals.add(Notice { id: 1, news: :replayed([:reading(5), :reading(6)], is_complete: false) })
  totals.add(Notice { id: 1, news: :replayed([:reading(5)], is_complete: true) })
  expect totals.boards[1].longest_replay == 2
}
