// What the invigilator remembers about a room that has two servers. A server can't tell the other's
// death from a cut-off, so it asks here, and is answered at once. There's no exam here, and nothing
// about which servers are alive.

pub type Side = own | standby

pub fn Side.other(self) -> Side {
  if self == :own { :standby } else { :own }
}

// A shift begins whenever a server takes the room, or restarts while it has it. `is_in_step` is
// about the server that isn't serving. `told` is the latest step whose notices have been acted on.
pub type Duty {
  pub readonly serving: Side = :own,
  pub readonly shift: Int = 0,
  pub readonly is_in_step: Bool = true,
  pub readonly told: Int = 0,
}
  // The room never passes to a server that's out of step, and no shift has two servers.
  claim every method {
    @shift >= (old self).shift
      and (@serving == (old self).serving or ((old self).is_in_step and @shift > (old self).shift))
  }

pub fn Duty.new() -> Duty { Duty {} }

// Returns false if the server is out of step.
pub fn Duty.begin_shift(edit self, side: Side) -> Bool {
  claim result == (old @serving == side or old @is_in_step)
  claim @serving == if result { side } else { old @serving }

  if @serving != side and not @is_in_step { return false }
  @serving = side
  @shift += 1
  true
}

// The serving server is about to make known all that it has done up to this step, and says whether
// the other has that too.
pub fn Duty.note_release(edit self, step: Int, is_in_step: Bool) {
  @told = step
  @is_in_step = is_in_step
}

test "a server that's out of step is refused the room until it has caught up" {
  var duty = Duty()
  duty.note_release(5, is_in_step: false)
  expect not duty.begin_shift(:standby) and duty.serving == :own

  // A restart doesn't bring it back into step.
  expect duty.begin_shift(:own) and not duty.begin_shift(:standby)
  duty.note_release(9, is_in_step: true)
  expect duty.begin_shift(:standby) and duty.serving == :standby and duty.shift == 2
}
