// The night's nests, by number.

must only panic explicitly

import ./average { Fix }
import ./journal { Journal, Preparation }
import ./records { Change, Entry, Line }
import ./retake { Verdict }

// `time` is the satellites' time at the press that marked it, or none if that wasn't known.
pub data Nest { number: Int, fix: Fix, time: Moment? }

pub type NotSaved = log_full | memory_failed

NotSaved is Shown {
  fn text(self) -> Text {
    match self {
      :log_full => "the night's log is full"
      :memory_failed => "the memory won't take it"
    }
  }
}

pub data NoSuchNest { number: Int }

NoSuchNest is Shown {
  fn text(self) -> Text { "nest {@number} isn't in the log" }
}

pub type NestLog { journal: Journal }

pub fn NestLog.restore() -> NestLog { NestLog { journal: Journal.restore() } }

// Each change takes one of these. Making it may correct the log, if pages had been misread.
pub fn NestLog.prepare(edit self) -> Preparation {
  claim if result.correction is :unneeded { @is_same_as(old self) and @size() == (old self).size() }

  @journal.prepare()
}

pub fn NestLog.undo_refused(edit self) { @journal.undo_refused() }

// The number that was given last, on any night, or 0 if none has been.
pub fn NestLog.last_number(self) -> Int { Int(@journal.earlier_nests) + @journal.lines_used }

fn NestLog.line_of(self, number: Int) -> Line? {
  Line.of(i128(number) - @journal.earlier_nests - 1)
}

pub fn NestLog.get(self, number: Int) -> Nest? {
  claim if result is some(nest) { nest.number == number and 1 <= number <= @last_number() }

  entry = try @journal.entries[try @line_of(number)]
  Nest { number, fix: entry.fix, time: entry.time }
}

// How many nests there are, apart from those that were struck out.
pub fn NestLog.size(self) -> Size { @journal.entries.count(entry => entry is not none) }

// The nests in the order of their numbers.
pub type Nests { log: read NestLog, number: Int }

pub Nests is Iterator {
  fn next(edit self) -> Nest? {
    while @number < @log.last_number() {
      @number += 1
      if @log.get(@number) is some(nest) { return nest }
    }

    none
  }
}

pub fn NestLog.nests(self) -> Nests { Nests { log: self, number: @journal.earlier_nests } }

// Saves a new nest, and returns its number.
pub fn NestLog.add(edit self, take preparation: Preparation, fix: Fix, time: Moment?) -> Int
    fails NotSaved {
  claim if fails { @is_same_as(old self) }
  claim if succeeds {
    result == (old self).last_number() + 1 and result == @last_number()
  }

  claim if succeeds {
    @get(result) == Nest { number: result, fix, time } and @agrees_with(old self, except: result)
  }

  claim if succeeds { @size() == (old self).size() + 1 }
  claim (fails :log_full) == (old @journal.lines_used == 100)

  line = Line.of(@journal.lines_used) else fail NotSaved.log_full
  @set(preparation, line, Entry { fix, time })
  @last_number()
}

// Gives a nest a fresh fix, if that's of the same nest and is better.
pub fn NestLog.retake(edit self, take preparation: Preparation, number: Int, fix: Fix) -> Verdict {
  proved require @get(number) is not none

  claim result == :replaced or @is_same_as(old self)
  claim (old self).get(number) is some(nest) and match retake.objection(nest.fix, fix) {
    some(objection) => result == objection
    none => result == :not_saved or (result == :replaced and @get(number) == Nest { ..nest, fix })
  }

  claim @agrees_with(old self, except: number)
  claim @last_number() == (old self).last_number() and @size() == (old self).size()

  line = @line_of(number) else panic("the nest is in the log")
  saved = @journal.entries[line] else panic("the nest is in the log")
  if retake.objection(saved.fix, fix) is some(objection) { return objection }

  @set(preparation, line, Entry { ..saved, fix }) catch _ { return :not_saved }
  :replaced
}

pub fn NestLog.strike_out(edit self, take preparation: Preparation, number: Int)
    fails NoSuchNest | NotSaved {
  claim (fails NoSuchNest) == ((old self).get(number) is none)
  claim if fails { @is_same_as(old self) }
  claim if succeeds {
    @get(number) is none and @agrees_with(old self, except: number)
  }

  claim @last_number() == (old self).last_number()

  line = @line_of(number) else fail NoSuchNest { number }
  if @journal.entries[line] is none { fail NoSuchNest { number } }
  @set(preparation, line, none)
}

pub fn NestLog.start_new_night(edit self, take preparation: Preparation) fails NotSaved {
  claim if fails { @is_same_as(old self) }
  claim if succeeds {
    every number: Int { @get(number) is none }
  }

  claim @last_number() == (old self).last_number()

  // Nobody can have copied out nests that have only just turned up. But one bad page stops nothing.
  if preparation.correction is :from_several_pages { fail NotSaved.memory_failed }

  earlier_nests = u32.of(@last_number()) else fail NotSaved.memory_failed
  change = Change { earlier_nests, lines_used: 0, line: 0, entry: none }
  if not @journal.commit(preparation, change) { fail NotSaved.memory_failed }
}

fn NestLog.set(edit self, take preparation: Preparation, line: Line, entry: Entry?) fails NotSaved {
  lines_used = max(@journal.lines_used, line + 1)
  change = Change { earlier_nests: @journal.earlier_nests, lines_used, line, entry }
  if not @journal.commit(preparation, change) { fail NotSaved.memory_failed }
}

pub spec fn NestLog.agrees_with(self, other: NestLog, except: Int) -> Bool {
  every number: Int { number == except or @get(number) == other.get(number) }
}

// They have the same nests, numbering and room, whatever each knows of the memory's pages.
pub spec fn NestLog.is_same_as(self, other: NestLog) -> Bool { @journal.has_log_of(other.journal) }
