const usual = Settings {
  floors: 4,
  passengers: 12,
  crashes: 12,
  tolerance: 2,
  overlap: 2,
  loss: 10,
  seed: 0,
}

fn notices_of(settings: Settings) -> (List<Notice>, Outcome) {
  var notices = List<Notice>()
  outcome = run(settings, (_, notice) => notices.push(notice))
  expect_each_replay_once(notices)
  (notices, outcome)
}

// However the run ends, each controller that gets its choices back is then said to have replayed
// them, or to have been cut short.
fn expect_each_replay_once(notices: [Notice]) {
  var under_way = Map<Id, Size>()
  for notice in notices {
    if notice.news is :pooled(kept, _) {
      expect not under_way.has(notice.id)
      under_way[notice.id] = kept
    }

    if notice.news is :replayed(replay, is_complete) {
      kept = under_way.swap_remove(notice.id) else panic("a replay never began")
      expect if is_complete { replay.inputs.size == kept } else { replay.inputs.size < kept }
    }
  }

  expect under_way.is_empty()
}

// Counts from the notices alone.
fn most_failed_in(notices: [Notice]) -> Size {
  var failed = Set<Id>(), most: Size = 0
  for notice in notices {
    if notice.news is :crashed { failed.add(notice.id) }
    if notice.news is :pooled(_, _) { failed.swap_remove(notice.id) }
    most = max(most, failed.size)
  }

  most
}

test "within the limit, every crash is recovered and every passenger is picked up" {
  set_time_limit(120s)
  (floors, tolerance) = each((1, 1), (2, 1), (2, 3), (4, 2), (8, 3))
  loss = each(0, 10, 50)
  checkpoint = each(none, some(2), some(5))
  has_short_counts = each(false, true)
  var most = 0
  for seed in 0..100 {
    (notices, outcome) = notices_of(Settings {
      ..usual,
      floors,
      tolerance,
      overlap: tolerance,
      checkpoint,
      has_short_counts,
      loss,
      seed,
    })

    expect outcome.ending == :finished and outcome.picked_up == 12
    expect notices.count(notice => notice.news is :crashed) == 12
    expect outcome.most_failed == most_failed_in(notices) and outcome.most_failed <= tolerance
    most = max(most, outcome.most_failed)
  }

  expect most == tolerance
}

test "past the limit, a run halts or finishes, and breaks no rule" {
  checkpoint = each(none, some(2))
  has_short_counts = each(false, true)
  var halts = 0
  for seed in 0..100 {
    (_, outcome) =
      notices_of(Settings { ..usual, crashes: 3, overlap: 3, checkpoint, has_short_counts, seed })
    if outcome.ending is :halted {
      expect outcome.most_failed == 3
      halts += 1
    } else {
      expect outcome.ending == :finished
    }
  }

  expect 0 < halts < 100
}

test "each replay is told of, whenever a halt comes" {
  set_time_limit(120s)
  harsh = Settings { ..usual, floors: 2, passengers: 2, tolerance: 1, loss: 30 }
  var cut_short = 0
  for seed in 0..5000 {
    (notices, _) = notices_of(Settings { ..harsh, seed })
    cut_short += Int(notices.last()?.news is some(:replayed(_, false)))
  }

  // Only about one halt in a thousand finds a replay under way.
  expect cut_short > 0
}

test "crashes happen even in an empty building" {
  (notices, outcome) = notices_of(Settings { ..usual, passengers: 0 })
  expect outcome.ending == :finished and notices.count(notice => notice.news is :crashed) == 12
}

test "the same seed gives the same run" {
  expect notices_of(usual) == notices_of(usual)
  expect notices_of(usual) != notices_of(Settings { ..usual, seed: 1 })
}

test "surviving more crashes costs more bytes" {
  extra = [0, 1, 2, 3].map(tolerance => {
    notices_of(Settings { ..usual, crashes: 0, loss: 0, tolerance }).1.usage.extra()
  })

  for at in 1..4 { expect extra[at - 1] < extra[at] }
}

test "with no crashes, short counts cost nothing and change nothing else" {
  (floors, tolerance) = each((1, 0), (4, 2), (30, 3))
  checkpoint = each(none, some(3))
  for seed in 0..10 {
    settings = Settings { ..usual, floors, tolerance, checkpoint, crashes: 0, seed }
    (notices, outcome) = notices_of(settings)
    expect notices_of(Settings { ..settings, has_short_counts: true })
      == (notices, Outcome { ..outcome, usage: Usage { ..outcome.usage, restart_counts: 0 } })
  }
}
