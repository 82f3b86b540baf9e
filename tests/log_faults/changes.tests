// Each kind of change to the log, for tests that try them all on the log of `mark_nests(3)`.

import nestfix { NoSuchNest }
import ../rig { Rig }

pub type Change = mark | retake | strike_out | new_night

// A change is `refused` if the memory won't take it.
pub type Reply = accepted | refused | no_such_nest

pub fn try_change(edit rig: Rig, change: Change) -> Reply {
  make(edit rig, change) catch NoSuchNest(_) { :no_such_nest }
}

fn make(edit rig: Rig, change: Change) -> Reply {
  match change {
    :mark => if rig.mark().0 is :not_saved(_, :memory_failed) { return :refused }
    :retake => if rig.retake(3) is :retaken(_, :not_saved) { return :refused }
    :strike_out => rig.strike_out(2) catch :memory_failed { return :refused }
    :new_night => rig.start_new_night() catch :memory_failed { return :refused }
  }

  :accepted
}
