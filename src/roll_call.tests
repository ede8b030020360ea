fn verdict_after(answers: [(Id, Bool)]) -> Verdict {
  var roll_call = RollCall.new(Group { size: 4, tolerance: 2 }, caller: 0)
  for (peer, is_intact) in answers { roll_call.note_answer(peer, is_intact) }
  roll_call.verdict()
}

expect verdict_after([(1, true), (2, true), (2, true)]) == :incomplete
expect verdict_after([(1, true), (2, true), (3, false)]) == :enough
expect verdict_after([(1, true), (2, false), (3, false)]) == :too_many_failed
expect verdict_after([(1, true), (2, true), (2, false), (3, false)]) == :enough
