// Which peers have sent their records to a restarted controller, and whether that's enough.
import ./group { Group, Id }

pub type Standing =
  | silent  // It hasn't answered.
  | intact  // It answered with all that it has ever been counted on to hold.
  | blank   // It crashed too, and hasn't got its records back yet.

pub type Verdict = incomplete | enough | too_many_failed

pub type RollCall { pub readonly group: Group, pub readonly standings: List<Standing> }
  claim @standings.size == @group.size

pub fn RollCall.new(group: Group, caller: Id) -> RollCall {
  require caller < group.size
  claim result.group == group
  claim every id, standing in result.standings {
    standing == if id == caller { :blank } else { :silent }
  }

  var standings = List.filled(group.size, Standing.silent)
  standings[caller] = :blank
  RollCall { group, standings }
}

pub fn RollCall.note_answer(edit self, peer: Id, is_intact: Bool) {
  require peer < @group.size

  // A late copy of an earlier answer can't take back records that have arrived.
  if @standings[peer] is not :intact {
    @standings[peer] = if is_intact { :intact } else { :blank }
  }
}

// Everyone has to answer, since anyone might hold the only copy of a record that isn't safe yet.
pub fn RollCall.verdict(self) -> Verdict {
  claim (result is :incomplete) == @standings.has(:silent)
  claim (result is :enough)
    == (not @standings.has(:silent) and @standings.count_of(:blank) <= @group.tolerance)

  if @standings.has(:silent) { return :incomplete }
  intact = @standings.count(standing => standing is :intact)
  if intact >= @group.size - @group.tolerance { :enough } else { :too_many_failed }
}

// Whichever controllers held a safe record, a finished roll call has heard from one that still
// does.
pub proof fn reaches_a_holder(roll_call: RollCall, is_holder: [Bool]) {
  require roll_call.verdict() is :enough
  require is_holder.size == roll_call.group.size
  require is_holder.count(holds => holds) > roll_call.group.tolerance
  claim any id, standing in roll_call.standings { is_holder[id] and standing is :intact }
}
