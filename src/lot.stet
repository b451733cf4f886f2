// One seed lot's way through its first test and any retests.
import json { Json }
import ./viability { Replicates, Seedlings, needs_retest }

pub type Day = Int where it >= 1, "has to be 1 or more"
pub type CountDays = List<Day> where it.size > 0, "is needed at least once"

pub data Method { temperature: Int, replicates: Replicates, count_days: CountDays }

// Seedlings are counted from the start of the test, so a count includes the earlier ones.
pub data Count { at: Moment, seedlings: Seedlings }

// `wrong_temperature` is the furthest from the method's that the tray's shelf was seen at.
pub data Growing { placed_at: Moment, counts: List<Count> = [], wrong_temperature: Int? = none }

pub data Finished {
  placed_at: Moment,
  early_counts: List<Count>,
  final_count: Count,
  wrong_temperature: Int? = none,
}

pub type Test = waiting | growing(Growing) | finished(Finished)

pub type Lot {
  pub readonly method: Method,
  pub readonly retested: List<Finished> = [],  // The tests before the latest, oldest first.
  pub readonly latest: Test = :waiting,
}
  // A test is followed by another exactly when its final count is out of tolerance.
  claim every earlier in @retested { needs_retest(earlier.final_count.seedlings) }
  claim if @latest is :finished(done) { not needs_retest(done.final_count.seedlings) }

  // Every count is of the method's replicates, so it's judged by the method's table.
  claim every earlier in @retested { earlier.has_replicates(@method.replicates) }
  claim if @latest is :finished(done) { done.has_replicates(@method.replicates) }
  claim if @latest is :growing(tray) { have_replicates(tray.counts, @method.replicates) }

  // No final count is early.
  claim every earlier in @retested { earlier.ran_its_course(@method) }
  claim if @latest is :finished(done) { done.ran_its_course(@method) }

  claim every method { @keeps_records_of(old self) }

pub Lot is Json

spec fn have_replicates(counts: [Count], replicates: Int) -> Bool {
  every count in counts { count.seedlings.size == replicates }
}

spec fn Finished.has_replicates(self, replicates: Int) -> Bool {
  have_replicates(@early_counts, replicates) and @final_count.seedlings.size == replicates
}

// Whether all of the method's days had come by the final count.
pub spec fn Finished.ran_its_course(self, method: Method) -> Bool {
  every day in method.count_days { @placed_at + 24h * day <= @final_count.at }
}

// Returns the latest early count in which some replicate had more seedlings than at the end.
pub fn Finished.fell_from(self) -> Count? {
  claim (result is none) == every count in @early_counts { not @ended_below(count) }
  claim if result is some(count) {
    @ended_below(count) and any at, same in @early_counts {
      same == count
        and every later in at + 1..@early_counts.size { not @ended_below(@early_counts[later]) }
    }
  }

  for count in reverse @early_counts {
    for replicate, seedlings in @final_count.seedlings {
      if seedlings < count.seedlings[replicate] { return count }
    }
  }

  none
}

spec fn Finished.ended_below(self, count: Count) -> Bool {
  any at, seedlings in @final_count.seedlings {
    count.seedlings.get(at) is some(earlier) and seedlings < earlier
  }
}

// Days are counted in whole periods of 24 hours, so a tray that's placed late at night gets as long
// as any other.
fn due_at(placed_at: Moment, day: Day) -> Moment { placed_at + 24h * day }

pub fn Method.final_day(self) -> Day {
  claim @count_days.has(result) and every day in @count_days { day <= result }

  @count_days.max() else panic("a method has a count day")
}

// Whether a temperature is further from the method's than a test's mark, if it has one.
pub fn Method.is_further(self, degrees: Int, mark: Int?) -> Bool {
  claim result
    == (@distance_to(degrees) > if mark is some(other) { @distance_to(other) } else { 0 })

  (i128(degrees) - @temperature).abs() > (i128(mark else @temperature) - @temperature).abs()
}

spec fn Method.distance_to(self, degrees: Int) -> Int {
  max(degrees - @temperature, @temperature - degrees)
}

// A mark is only ever replaced by a temperature that's further out.
spec fn Method.keeps_mark(self, now: Int?, was: Int?) -> Bool {
  now == was or now is some(degrees) and @is_further(degrees, was)
}

spec fn Growing.was_counted_for(self, day: Day) -> Bool {
  any count in @counts { count.at >= @placed_at + 24h * day }
}

// Returns when the next count is due. One count stands for all of the days that had come by then.
pub fn Growing.next_count_at(self, method: Method) -> Moment {
  claim any day in method.count_days {
    result == @placed_at + 24h * day and (not @was_counted_for(day) or day == method.final_day())
  }

  claim every day in method.count_days { @was_counted_for(day) or result <= @placed_at + 24h * day }

  // The final count is always owed, whatever the earlier ones were.
  claim result <= @placed_at + 24h * method.final_day()

  ahead = method.count_days.filter(day => @counts.all(count => count.at < due_at(@placed_at, day)))
  due_at(@placed_at, ahead.min() else method.final_day())
}

pub fn Lot.new(method: Method) -> Lot {
  claim result.method == method and result.retested.is_empty() and result.latest is :waiting

  Lot { method }
}

// The first test is number 1.
pub fn Lot.latest_number(self) -> Int { @retested.size + 1 }

// Returns the test with this number, if it has had its final count.
pub spec fn Lot.finished_test(self, number: Int) -> Finished? {
  if number == @retested.size + 1 and @latest is :finished(done) { return done }
  @retested.get(number - 1)
}

// Whether this lot still has the method, the dates, the marks and all of the counts that it had
// before.
pub spec fn Lot.keeps_records_of(self, was: Lot) -> Bool {
  @method == was.method and @retested.starts_with(was.retested) and match was.latest {
    :waiting => true
    :growing(tray) => if @finished_test(was.retested.size + 1) is some(done) {
      done.placed_at == tray.placed_at
        and done.early_counts.starts_with(tray.counts)
        and @method.keeps_mark(done.wrong_temperature, tray.wrong_temperature)
    } else {
      @latest is :growing(now)
        and now.placed_at == tray.placed_at
        and now.counts.starts_with(tray.counts)
        and @method.keeps_mark(now.wrong_temperature, tray.wrong_temperature)
    }
    :finished(_) => self == was
  }
}

// Whether all that has changed is that the waiting test has been placed.
pub spec fn Lot.has_gained_placing(self, was: Lot, placed_at: Moment) -> Bool {
  @method == was.method and @retested == was.retested and @latest == :growing(Growing { placed_at })
}

// Whether all that has changed is that the growing test has this count, and any verdict on it.
pub spec fn Lot.has_gained_count(self, was: Lot, count: Count) -> Bool {
  :growing(tray) = was.latest else return false
  done = Finished {
    placed_at: tray.placed_at,
    early_counts: tray.counts,
    final_count: count,
    wrong_temperature: tray.wrong_temperature,
  }

  @method == was.method
    and if @method.count_days.any(day => count.at < tray.placed_at + 24h * day) {
      @retested == was.retested
        and @latest is :growing(now)
        and now.placed_at == tray.placed_at
        and now.counts == tray.counts + [count]
        and now.wrong_temperature == tray.wrong_temperature
    } else if needs_retest(count.seedlings) {
      @retested == was.retested + [done] and @latest is :waiting
    } else {
      @retested == was.retested and @latest == :finished(done)
    }
}

// Whether all that has changed is that the growing test is marked with this temperature.
pub spec fn Lot.has_gained_mark(self, was: Lot, degrees: Int) -> Bool {
  :growing(tray) = was.latest else return false
  @method == was.method
    and @retested == was.retested
    and @latest == :growing(Growing { ..tray, wrong_temperature: degrees })
    and @method.is_further(degrees, tray.wrong_temperature)
}

pub fn Lot.record_placing(edit self, placed_at: Moment) {
  require @latest is :waiting
  claim @has_gained_placing(old self, placed_at)

  @latest = :growing(Growing { placed_at })
}

pub fn Lot.needs_mark(self, degrees: Int) -> Bool {
  @latest is :growing(tray) and @method.is_further(degrees, tray.wrong_temperature)
}

pub fn Lot.mark(edit self, degrees: Int) {
  require @needs_mark(degrees)
  claim @has_gained_mark(old self, degrees)

  :growing(tray) = @latest else panic("only a growing tray is marked")
  @latest = :growing(Growing { ..tray, wrong_temperature: degrees })
}

// After a final count that's out of tolerance, the latest test is a retest that's waiting.
pub fn Lot.record_count(edit self, count: Count) {
  require @latest is :growing(_) and count.seedlings.size == @method.replicates
  claim @has_gained_count(old self, count)

  :growing(tray) = @latest else panic("only a growing tray is counted")
  if count.at < due_at(tray.placed_at, @method.final_day()) {
    @latest = :growing(Growing { ..tray, counts: tray.counts + [count] })
  } else if needs_retest(count.seedlings) {
    @retested.push(tray.finish(count))
    @latest = :waiting
  } else {
    @latest = :finished(tray.finish(count))
  }
}

fn Growing.finish(self, final_count: Count) -> Finished {
  claim result.final_count == final_count

  Finished {
    placed_at: @placed_at,
    early_counts: @counts,
    final_count,
    wrong_temperature: @wrong_temperature,
  }
}
