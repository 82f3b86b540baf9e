// A nest memory that gives bad reads for a while.

import nestfix { NoSuchNest }
import /hardware { NestPage }
import ../rig { Rig, all_nest_pages, is_at }
import ./volunteer { Volunteer }

fn Rig.restart_misreading(edit self, take pages: List<NestPage>) {
  @handheld.unreadable_nest_pages = pages
  @lose_power(1m)
  @mend_nest_memory()
}

test "presses that aren't saved, as the memory can't be read, leave the log alone" {
  var rig = Rig.new()
  nests = rig.mark_nests(5)
  rig.handheld.unreadable_nest_pages = all_nest_pages
  rig.lose_power(1m)
  for _ in 0..3 {
    expect rig.mark().0 is :not_saved(fix, :memory_failed) and is_at(fix, rig.handheld.place)
  }

  rig.mend_nest_memory()
  rig.lose_power(1m)
  expect rig.log() == nests and rig.mark_nest().number == 6
}

test "a misread startup loses no nest, and the numbering carries on" {
  var rig = Rig.new()
  _ = rig.mark_nests(3)
  rig.start_new_night()
  nests = rig.mark_nests(5, first_number: 4)

  rig.restart_misreading(each(all_nest_pages, [0, 1, 2], [8, 9], [1, 3, 4, 5, 9]))
  added = rig.mark_nests(2, first_number: 9)
  rig.lose_power(1m)
  expect rig.log() == nests + added
}

test "a press isn't saved while a new night's two pages are loose, and uses no number" {
  var rig = Rig.new()
  _ = rig.mark_nests(3)
  earlier = rig.handheld.nest_pages
  rig.start_new_night()
  written = all_nest_pages.filter(page => rig.handheld.nest_pages[page] != earlier[page])
  expect written.size == 2

  rig.handheld.loose_nest_pages = written
  rig.lose_power(1m)
  expect rig.mark().0 is :not_saved(_, :memory_failed)

  rig.mend_nest_memory()
  if each(false, true) {
    rig.lose_power(1m)
    expect rig.log().is_empty()
  }

  nest = rig.mark_nest()
  rig.lose_power(1m)
  expect nest.number == 4 and rig.log() == [nest]
}

test "a new night is refused once, if it would clear nests that weren't listed" {
  var rig = Rig.new()
  nests = rig.mark_nests(2)
  rig.restart_misreading([2, 3])
  expect rig.log() == nests[..1]
  expect rig.start_new_night() fails :memory_failed
  expect rig.log() == nests
  rig.start_new_night()
  expect rig.log().is_empty() and rig.mark_nest().number == 3
}

test "a retake doesn't bring back a nest whose striking out was misread" {
  var rig = Rig.after_first_refresh()
  rig.strike_out(rig.mark_fair_nest().number)
  rig.restart_misreading([2, 3])
  expect rig.retake(1) is :retaken(_, :not_saved) and rig.log().is_empty()
}

test "misreading the one page that took a nest stops nothing, and its number isn't given again" {
  var rig = Rig.new()
  nests = rig.mark_nests(2)
  rig.handheld.nest_pages[3] = [0xff; 64]
  rig.restart_misreading([2])

  is_new_night = each(false, true)
  if is_new_night { rig.start_new_night() }
  added = rig.mark_nest()
  expect added.number == 3 and rig.log() == if is_new_night { [added] } else { nests + [added] }
}

test "nests that startup missed can't be struck out or retaken until a press has found them" {
  var rig = Rig.new()
  nests = rig.mark_nests(3)
  rig.restart_misreading(all_nest_pages)
  expect rig.log().is_empty() and rig.driver.reserved_nests() == 20
  expect rig.strike_out(2) fails NoSuchNest { number: 2 }
  expect rig.retake(2) fails NoSuchNest { number: 2 }

  added = rig.mark_nest()
  expect added.number == 4 and rig.log() == nests + [added] and rig.driver.reserved_nests() == 16
  rig.strike_out(2)
  expect rig.driver.reserved_nests() == 17
}

test "a memory that can't be read from startup on costs no nest, and repeats no number" (
  seed: Int,
) {
  var volunteer = Volunteer.new(seed)
  volunteer.rig.handheld.unreadable_nest_pages = all_nest_pages
  for _ in 0..2 {
    volunteer.rig.lose_power(1s)
    for _ in 0..3 { expect not volunteer.change() }
  }

  volunteer.check_after_good_startup()
}

test "any pages that are misread during startups alone cost no nest, and repeat no number" (
  seed: Int,
) {
  var volunteer = Volunteer.new(seed)
  for _ in 0..6 {
    volunteer.rig.handheld.unreadable_nest_pages = volunteer.some_pages()
    volunteer.rig.lose_power(1s)
    volunteer.rig.mend_nest_memory()
    for _ in 0..volunteer.rng.below(3) { expect volunteer.change() or volunteer.change() }
  }

  volunteer.check_after_good_startup()
}

test "pages that are loose from startup until after some presses cost no nest or number" (
  seed: Int,
) {
  var volunteer = Volunteer.new(seed)
  volunteer.rig.handheld.loose_nest_pages = volunteer.some_pages()
  volunteer.rig.lose_power(1s)
  for _ in 0..=volunteer.rng.below(3) { _ = volunteer.mark() }

  volunteer.rig.mend_nest_memory()
  for _ in 0..volunteer.rng.below(3) { expect volunteer.mark() or volunteer.mark() }
  volunteer.check_after_good_startup()
}

test "loose pages whose bad reads begin as a wipe or a record does repeat no number" {
  var rig = Rig.new()
  nests = rig.mark_nests(2)
  start = each("W", "WW", "WWW", "N", "NE", "NES")
  rig.handheld.bad_read[..start.size].copy_from(start)
  rig.handheld.loose_nest_pages = [2, 3]  // These hide nest 2.
  rig.lose_power(1m)
  expect rig.log() == nests[..1] and rig.mark().0 is :not_saved(_, :memory_failed)

  rig.mend_nest_memory()
  added = rig.mark_nest()
  rig.lose_power(1m)
  expect added.number == 3 and rig.log() == nests + [added]
}
