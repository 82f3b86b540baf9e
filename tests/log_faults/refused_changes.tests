// A change that the nest memory refuses, though one of its writes got through.

import ./changes { Change, try_change }
import ../rig { Rig }
import ./volunteer { Volunteer }

test "a change that's refused as the memory comes loose is gone after one poll" {
  var rig = Rig.new()
  nests = rig.mark_nests(3)
  rig.handheld.nest_writes_until_loose = 1
  expect try_change(edit rig, each(Change.all)) == :refused

  rig.mend_nest_memory()
  expect rig.poll() is none
  rig.lose_power(1m)
  expect rig.log() == nests and rig.mark_nest().number == 4
}

test "a change is saved, and keeps both copies, if the memory comes loose after its second write" {
  var rig = Rig.new()
  earlier = rig.mark_nests(3)
  rig.handheld.nest_writes_until_loose = 2
  expect try_change(edit rig, each(Change.all)) == :accepted and rig.log() != earlier
  later = rig.log()

  rig.mend_nest_memory()
  expect rig.poll() is none
  rig.handheld.nest_pages[each(0..8)] = [0; 64]
  rig.lose_power(1m)
  expect rig.log() == later
}

test "a refused change is still undone after polls with a loose memory, and then polls write nothing" {
  var rig = Rig.new()
  nests = rig.mark_nests(3)
  rig.handheld.nest_writes_until_loose = 1
  expect try_change(edit rig, :new_night) == :refused and rig.poll() is none and rig.poll() is none

  rig.mend_nest_memory()
  expect rig.poll() is none
  written = rig.handheld.nest_bytes_written
  expect rig.poll() is none and rig.handheld.nest_bytes_written == written
  rig.lose_power(1m)
  expect rig.log() == nests
}

test "a refused change is wholly made or not at all, if the power goes before a poll has undone it" {
  var rig = Rig.new(), sound = Rig.new()
  earlier = rig.mark_nests(3)
  _ = sound.mark_nests(3)
  change = each(Change.all)
  rig.handheld.nest_writes_until_loose = 1
  expect try_change(edit rig, change) == :refused and try_change(edit sound, change) == :accepted

  rig.mend_nest_memory()
  cut = each(0..64)
  rig.handheld.cut_power_after(cut)
  _ = rig.poll()
  rig.lose_power(1m)
  expect rig.log() == if cut == 0 { sound.log() } else { earlier }
}

test "no refused change takes effect once the driver has been polled with a working memory" (
  seed: Int,
) {
  var volunteer = Volunteer.new(seed)
  for _ in 0..4 {
    for _ in 0..=volunteer.rng.below(4) {
      match volunteer.rng.below(4) {
        0 => volunteer.rig.mend_nest_memory()
        1 => volunteer.rig.handheld.unreadable_nest_pages = volunteer.some_pages()
        else => volunteer.rig.handheld.nest_writes_until_loose = volunteer.rng.below(5)
      }

      _ = volunteer.change()
      expect volunteer.rig.log() == volunteer.nests
    }

    volunteer.rig.mend_nest_memory()
    if volunteer.rng.chance(0.3) { volunteer.rig.begin_press() }
    expect volunteer.rig.poll() is none
    volunteer.check_after_good_startup()
  }
}
