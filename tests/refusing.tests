// A change that the nest memory refuses, though one of its writes got through.

import ./rig { Rig }

type Change = mark | retake | strike_out | new_night

fn Rig.is_saved(edit self, change: Change) -> Bool {
  match change {
    :mark => return @mark().0 is not :not_saved(_, :memory_failed)
    :retake => return @retake(3) is not :retaken(_, :not_saved)
    :strike_out => @strike_out(2) catch :memory_failed { return false }
    :new_night => @start_new_night() catch :memory_failed { return false }
  }

  true
}

fn rig_with_three_nests() -> Rig {
  var rig = Rig.new()
  _ = [rig.mark_nest(), rig.mark_nest(), rig.mark_fair_nest()]
  rig
}

test "a change that's refused as the memory comes loose is gone after one poll" {
  var rig = rig_with_three_nests()
  nests = rig.log()
  rig.handheld.nest_writes_until_loose = 1
  expect not rig.is_saved(each(Change.all))

  rig.mend_nest_memory()
  expect rig.poll() is none
  rig.lose_power(1m)
  expect rig.log() == nests and rig.mark_nest().number == 4
}

test "if it comes loose after the second write, the change is saved and keeps both copies" {
  var rig = rig_with_three_nests()
  earlier = rig.log()
  rig.handheld.nest_writes_until_loose = 2
  expect rig.is_saved(each(Change.all)) and rig.log() != earlier
  later = rig.log()

  rig.mend_nest_memory()
  expect rig.poll() is none
  rig.handheld.nest_pages[each(0..8)] = [0; 64]
  rig.lose_power(1m)
  expect rig.log() == later
}

test "a refused change is still undone after polls with a loose memory, and then polls write nothing" {
  var rig = rig_with_three_nests()
  nests = rig.log()
  rig.handheld.nest_writes_until_loose = 1
  expect not rig.is_saved(:new_night) and rig.poll() is none and rig.poll() is none

  rig.mend_nest_memory()
  expect rig.poll() is none
  written = rig.handheld.nest_bytes_written
  expect rig.poll() is none and rig.handheld.nest_bytes_written == written
  rig.lose_power(1m)
  expect rig.log() == nests
}

test "if the power goes before that poll, a refused change is wholly made or not at all" {
  var rig = rig_with_three_nests(), sound = rig_with_three_nests()
  change = each(Change.all)
  earlier = rig.log()
  rig.handheld.nest_writes_until_loose = 1
  expect not rig.is_saved(change) and sound.is_saved(change)

  rig.mend_nest_memory()
  cut = each(0..64)
  rig.handheld.cut_power_after(cut)
  _ = rig.poll()
  rig.lose_power(1m)
  expect rig.log() == if cut == 0 { sound.log() } else { earlier }
}
