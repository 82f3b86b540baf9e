// Whatever the nest memory goes through, the log ends up as just what the volunteer was told.

import nestfix { Nest }
import random
import /hardware { NestPage }
import ./rig { Rig, all_nest_pages }

// This keeps its own list from the driver's answers, and knows nothing of how they're saved.
unique type Volunteer { rig: Rig, nests: List<Nest> = [], last_number: Int = 0, rng: random.Rng }

// Begins with a log that has had any changes, and bad reads that are blank or random.
fn Volunteer.new(seed: Int) -> Volunteer {
  var rng = random.new(seed), rig = Rig.after_first_refresh()
  filler = [some(u8(0xff)), some(u8(0)), none][rng.below(3)]
  for edit byte in rig.handheld.bad_read { byte = filler else u8(rng.below(256)) }

  changes = rng.below(if rng.chance(0.8) { 12 } else { 80 })
  var volunteer = Volunteer { rig, rng }
  for _ in 0..changes { expect volunteer.change() }
  volunteer
}

// Tries any change, and returns false if it's refused.
fn Volunteer.change(edit self) -> Bool {
  match (@rng.below(16), @rng.choice(@rig.log())?.number) {
    (0, _) => @start_new_night()
    (1..=3, some(number)) => @strike_out(number)
    (4..=7, some(number)) => @retake(number)
    else => @mark()
  }
}

// The nests are all in one place, and only get fair fixes, so that a retake can replace any.
fn Volunteer.mark(edit self) -> Bool {
  @rig.handheld.cover = :palms
  outcome = @rig.mark().0
  :marked(number, fix) = outcome else {
    expect outcome is :not_saved(_, :memory_failed)
    return false
  }

  expect number == @last_number + 1
  @last_number = number
  @nests.push(Nest { number, fix, time: @rig.driver.nest(number)?.time })
  true
}

fn Volunteer.retake(edit self, number: Int) -> Bool {
  @rig.handheld.cover = :open
  :retaken(fix, verdict) = @rig.retake(number) else panic("the retake got no fix")
  if verdict is :replaced { @nests[@position_of(number)].fix = fix }
  verdict is not :not_saved
}

fn Volunteer.strike_out(edit self, number: Int) -> Bool {
  @rig.strike_out(number) catch _ { return false }
  @nests.remove(@position_of(number))
  true
}

fn Volunteer.start_new_night(edit self) -> Bool {
  listed = @rig.log()
  @rig.start_new_night() catch _ { return false }
  expect listed == @nests  // Nobody can have copied out a nest that wasn't listed.
  @nests.clear()
  true
}

fn Volunteer.position_of(self, number: Int) -> Size {
  @nests.find_where(nest => nest.number == number) else panic("a nest that was gone was changed")
}

// Anything from a few of the pages to all of them.
fn Volunteer.some_pages(edit self) -> List<NestPage> {
  share = [0.1, 0.3, 0.6, 0.9, 1.0][@rng.below(5)]
  all_nest_pages.filter(_ => @rng.chance(share))
}

fn Volunteer.check_after_good_startup(edit self) {
  @rig.mend_nest_memory()
  @rig.lose_power(1s)
  expect @rig.log() == @nests and @mark()
}

test "a memory that can't be read from startup on costs no nest, and repeats no number" (
  seed: Int,
) {
  var volunteer = Volunteer.new(seed)
  volunteer.rig.handheld.unreadable_nest_pages = all_nest_pages
  for _ in 0..2 {
    volunteer.rig.lose_power(1s)
    for _ in 0..3 { expect not volunteer.change() }
  }

  volunteer.check_after_good_startup()
}

test "nor does one that's misread during startups alone, in any of its pages" (seed: Int) {
  var volunteer = Volunteer.new(seed)
  for _ in 0..6 {
    volunteer.rig.handheld.unreadable_nest_pages = volunteer.some_pages()
    volunteer.rig.lose_power(1s)
    volunteer.rig.mend_nest_memory()
    for _ in 0..volunteer.rng.below(3) { expect volunteer.change() or volunteer.change() }
  }

  volunteer.check_after_good_startup()
}

fn press_with_loose_pages(seed: Int) {
  var volunteer = Volunteer.new(seed)
  volunteer.rig.handheld.loose_nest_pages = volunteer.some_pages()
  volunteer.rig.lose_power(1s)
  for _ in 0..=volunteer.rng.below(3) { _ = volunteer.mark() }

  volunteer.rig.mend_nest_memory()
  for _ in 0..volunteer.rng.below(3) { expect volunteer.mark() or volunteer.mark() }
  volunteer.check_after_good_startup()
}

test "nor do pages that are loose from startup on, and come back after some presses" (seed: Int) {
  press_with_loose_pages(seed)
}

test "even if their bad reads have a wiped page's first byte" { press_with_loose_pages(13066) }

test "no refused change takes effect once the driver has been polled with a working memory" (
  seed: Int,
) {
  var volunteer = Volunteer.new(seed)
  for _ in 0..4 {
    for _ in 0..=volunteer.rng.below(4) {
      match volunteer.rng.below(4) {
        0 => volunteer.rig.mend_nest_memory()
        1 => volunteer.rig.handheld.unreadable_nest_pages = volunteer.some_pages()
        else => volunteer.rig.handheld.nest_writes_until_loose = volunteer.rng.below(5)
      }

      _ = volunteer.change()
      expect volunteer.rig.log() == volunteer.nests
    }

    volunteer.rig.mend_nest_memory()
    if volunteer.rng.chance(0.3) { volunteer.rig.begin_press() }
    expect volunteer.rig.poll() is none
    volunteer.check_after_good_startup()
  }
}
