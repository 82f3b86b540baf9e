// A volunteer who makes random changes, and checks that the log is just what they were told.

import nestfix { Nest }
import random
import /hardware { NestPage }
import ../rig { Rig, all_nest_pages }

// This keeps its own list from the driver's answers, and knows nothing of how they're saved.
pub unique data Volunteer {
  rig: Rig,
  nests: List<Nest> = [],
  last_number: Int = 0,
  rng: random.Rng,
}

// Begins with a log that has had any changes, and bad reads that are blank or random.
pub fn Volunteer.new(seed: Int) -> Volunteer {
  var rng = random.new(seed), rig = Rig.after_first_refresh()
  filler = [some(u8(0xff)), some(u8(0)), none][rng.below(3)]
  for edit byte in rig.handheld.bad_read { byte = filler else u8(rng.below(256)) }

  changes = rng.below(if rng.chance(0.8) { 12 } else { 80 })
  var volunteer = Volunteer { rig, rng }
  for _ in 0..changes { expect volunteer.change() }
  volunteer
}

// Tries any change, and returns false if it's refused.
pub fn Volunteer.change(edit self) -> Bool {
  match (@rng.below(16), @rng.choice(@rig.log())?.number) {
    (0, _) => @start_new_night()
    (1..=3, some(number)) => @strike_out(number)
    (4..=7, some(number)) => @retake(number)
    else => @mark()
  }
}

// The nests are all in one place, and only get fair fixes, so that a retake can replace any.
pub fn Volunteer.mark(edit self) -> Bool {
  @rig.handheld.cover = :palms
  outcome = @rig.mark().0
  :marked(number, fix) = outcome else {
    expect outcome is :not_saved(_, :memory_failed)
    return false
  }

  expect number == @last_number + 1
  @last_number = number
  @nests.push(Nest { number, fix, time: @rig.driver.nest(number)?.time })
  true
}

fn Volunteer.retake(edit self, number: Int) -> Bool {
  @rig.handheld.cover = :open
  :retaken(fix, verdict) = @rig.retake(number) else panic("the retake got no fix")
  if verdict is :replaced { @nests[@position_of(number)].fix = fix }
  verdict is not :not_saved
}

fn Volunteer.strike_out(edit self, number: Int) -> Bool {
  @rig.strike_out(number) catch _ { return false }
  @nests.remove(@position_of(number))
  true
}

fn Volunteer.start_new_night(edit self) -> Bool {
  listed = @rig.log()
  @rig.start_new_night() catch _ { return false }
  expect listed == @nests  // Nobody can have copied out a nest that wasn't listed.
  @nests.clear()
  true
}

fn Volunteer.position_of(self, number: Int) -> Size {
  @nests.find_where(nest => nest.number == number) else panic("a nest that was gone was changed")
}

// Anything from a few of the pages to all of them.
pub fn Volunteer.some_pages(edit self) -> List<NestPage> {
  share = [0.1, 0.3, 0.6, 0.9, 1.0][@rng.below(5)]
  all_nest_pages.filter(_ => @rng.chance(share))
}

pub fn Volunteer.check_after_good_startup(edit self) {
  @rig.mend_nest_memory()
  @rig.lose_power(1s)
  expect @rig.log() == @nests and @mark()
}
