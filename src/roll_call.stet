// Which peers have sent their records to a restarted controller, and whether that's enough.
import ./group { Group, Id }

pub type Standing =
  | silent  // It hasn't answered.
  | intact  // It answered with all that it has ever been counted on to hold.
  | blank   // It crashed too, and hasn't got its records back yet.

pub type Verdict = incomplete | enough | too_many_failed

pub type RollCall { pub readonly group: Group, pub readonly standings: List<Standing> }
  claim @standings.size == @group.size

pub fn RollCall.new(group: Group, caller: Id) -> RollCall {
  require caller < group.size
  claim result.group == group
  claim every id, standing in result.standings {
    standing == if id == caller { :blank } else { :silent }
  }

  claim result.standings == unanswered(group.size, caller)

  var standings = List.filled(group.size, Standing.silent)
  standings[caller] = :blank
  RollCall { group, standings }
}

pub spec fn unanswered(size: Int, caller: Int) -> [Standing] {
  range_list(0, size).map(id => if id == caller { Standing.blank } else { Standing.silent })
}

pub spec fn with_answer(standings: [Standing], peer: Int, is_intact: Bool) -> [Standing] {
  if standings.get(peer) is none | some(:intact) { return standings }
  standings.with_item_at(peer, if is_intact { :intact } else { :blank })
}

pub spec fn verdict_of(standings: [Standing], tolerance: Int) -> Verdict {
  if standings.has(:silent) { return :incomplete }
  if standings.count_of(:blank) <= tolerance { :enough } else { :too_many_failed }
}

pub fn RollCall.note_answer(edit self, peer: Id, is_intact: Bool) {
  require peer < @group.size
  claim @standings == with_answer(old @standings, peer, is_intact)

  // A late copy of an earlier answer can't take back records that have arrived.
  if @standings[peer] is not :intact {
    @standings[peer] = if is_intact { :intact } else { :blank }
  }
}

// Everyone has to answer, since anyone might hold the only copy of a record that isn't safe yet.
pub fn RollCall.verdict(self) -> Verdict {
  claim result == verdict_of(@standings, @group.tolerance)

  if @standings.has(:silent) { return :incomplete }
  intact = @standings.count(standing => standing is :intact)
  if intact >= @group.size - @group.tolerance { :enough } else { :too_many_failed }
}

// Whichever controllers held a safe record, a finished roll call has heard from one that still
// does.
pub proof fn reaches_a_holder(standings: [Standing], tolerance: Int, is_holder: [Bool]) {
  require verdict_of(standings, tolerance) is :enough
  require is_holder.size == standings.size
  require is_holder.count(holds => holds) > tolerance
  claim any id, standing in standings { is_holder[id] and standing is :intact }
}
