// One seed lot's way through its first test, any retests and any rebookings.
import json { Json }
import ./viability { Replicates, Seedlings, mean, needs_retest }

pub type Day = Int where it >= 1, "has to be 1 or more"
pub type CountDays = List<Day> where it.size > 0, "is needed at least once"
pub type Minimum = Int where 1 <= it <= 100, "has to be from 1 to 100"

pub data Method {
  temperature: Int,
  replicates: Replicates,
  count_days: CountDays,
  minimum: Minimum? = none,  // The lowest viability that's fit for sale.
}

// Seedlings are counted from the start of the test, so a count includes the earlier ones.
pub data Count { at: Moment, seedlings: Seedlings }

// `wrong_temperature` is the furthest from the method's that the tray was seen at.
pub data Growing { placed_at: Moment, counts: List<Count> = [], wrong_temperature: Int? = none }

pub data Finished {
  placed_at: Moment,
  early_counts: List<Count>,
  final_count: Count,
  wrong_temperature: Int? = none,
}

pub type Stage = waiting | growing(Growing) | finished(Finished)

// A void test stays at the stage that it had reached.
pub data Test { method: Method, stage: Stage = :waiting, void_reason: Text? = none }

// A verdict on sale, with the minimum that the lot was held to.
pub type Sale = fit(Minimum) | unfit(Minimum)

pub type Lot {
  pub readonly earlier: List<Test> = [],  // The tests before the latest, oldest first.
  pub readonly latest: Test,
}
  // A test is followed by a retest exactly when its final count is out of tolerance. Any other that
  // has a successor is void.
  claim every test in @earlier { test.calls_for_retest() != test.is_void() }
  claim not @latest.calls_for_retest()

  claim every test in @earlier { test.stage.fits(test.method) }
  claim @latest.stage.fits(@latest.method)

  // A sound result is never void.
  claim every test in @earlier { not (test.is_void() and test.is_sound()) }
  claim not (@latest.is_void() and @latest.is_sound())

  claim every method { @keeps_records_of(old self) }

pub Lot is Json {
  version = 2

  fn upgrade(take old: LotV1) -> Lot {
    Lot {
      earlier: old.retested.map(done => Test { method: old.method, stage: :finished(done) }),
      latest: Test { method: old.method, stage: old.latest },
    }
  }
}

// A lot as it was saved when all of its tests had the same method.
type LotV1 { method: Method, retested: List<Finished> = [], latest: Stage = :waiting }
  claim every earlier in @retested { needs_retest(earlier.final_count.seedlings) }
  claim if @latest is :finished(done) { not needs_retest(done.final_count.seedlings) }
  claim every earlier in @retested { earlier.has_replicates(@method.replicates) }
  claim if @latest is :finished(done) { done.has_replicates(@method.replicates) }
  claim if @latest is :growing(tray) { have_replicates(tray.counts, @method.replicates) }
  claim every earlier in @retested { earlier.ran_its_course(@method) }
  claim if @latest is :finished(done) { done.ran_its_course(@method) }

pub LotV1 is Json

pub spec fn Test.calls_for_retest(self) -> Bool {
  @stage is :finished(done) and needs_retest(done.final_count.seedlings)
}

// Every count is of the method's replicates, so it's judged by the method's table, and no final
// count is early.
pub spec fn Stage.fits(self, method: Method) -> Bool {
  match self {
    :waiting => true
    :growing(tray) => have_replicates(tray.counts, method.replicates)
    :finished(done) => done.has_replicates(method.replicates) and done.ran_its_course(method)
  }
}

spec fn have_replicates(counts: [Count], replicates: Int) -> Bool {
  every count in counts { count.seedlings.size == replicates }
}

spec fn Finished.has_replicates(self, replicates: Int) -> Bool {
  have_replicates(@early_counts, replicates) and @final_count.seedlings.size == replicates
}

// Whether all of the method's days had come by the final count.
spec fn Finished.ran_its_course(self, method: Method) -> Bool {
  every day in method.count_days { @placed_at + 24h * day <= @final_count.at }
}

// Returns the latest early count in which some replicate had more seedlings than at the end.
pub fn Finished.fell_from(self) -> Count? {
  claim (result is none) == every count in @early_counts { not @ended_below(count) }
  claim if result is some(count) {
    @ended_below(count) and any at, same in @early_counts {
      same == count
        and every later in at + 1..@early_counts.size { not @ended_below(@early_counts[later]) }
    }
  }

  for count in reverse @early_counts {
    for replicate, seedlings in @final_count.seedlings {
      if seedlings < count.seedlings[replicate] { return count }
    }
  }

  none
}

// Returns the day of the final count, if that was a day or more late.
pub fn Finished.late_day(self, method: Method) -> Int? {
  claim (result is none) == @was_on_time(method)

  day = (@final_count.at - @placed_at).seconds() / 24h.seconds()
  if day > method.final_day() { day } else { none }
}

spec fn Finished.was_on_time(self, method: Method) -> Bool {
  any day in method.count_days { @final_count.at - @placed_at - 24h < 24h * day }
}

spec fn Finished.ended_below(self, count: Count) -> Bool {
  any at, seedlings in @final_count.seedlings {
    count.seedlings.get(at) is some(earlier) and seedlings < earlier
  }
}

// Days are counted in whole periods of 24 hours, so a tray that's placed late at night gets as long
// as any other.
fn due_at(placed_at: Moment, day: Day) -> Moment { placed_at + 24h * day }

pub fn Method.final_day(self) -> Day {
  claim @count_days.has(result) and every day in @count_days { day <= result }

  @count_days.max() else panic("a method has a count day")
}

// Whether a temperature is further from the method's than a test's mark, if it has one.
pub fn Method.is_further(self, degrees: Int, mark: Int?) -> Bool {
  claim result
    == (@distance_to(degrees) > if mark is some(other) { @distance_to(other) } else { 0 })

  (i128(degrees) - @temperature).abs() > (i128(mark else @temperature) - @temperature).abs()
}

spec fn Method.distance_to(self, degrees: Int) -> Int {
  max(degrees - @temperature, @temperature - degrees)
}

// A mark is only ever replaced by a temperature that's further out.
spec fn Method.keeps_mark(self, now: Int?, was: Int?) -> Bool {
  now == was or now is some(degrees) and @is_further(degrees, was)
}

spec fn Growing.was_counted_for(self, day: Day) -> Bool {
  any count in @counts { count.at >= @placed_at + 24h * day }
}

// Returns when the next count is due. One count stands for all of the days that had come by then.
pub fn Growing.next_count_at(self, method: Method) -> Moment {
  claim any day in method.count_days {
    result == @placed_at + 24h * day and (not @was_counted_for(day) or day == method.final_day())
  }

  claim every day in method.count_days { @was_counted_for(day) or result <= @placed_at + 24h * day }

  // The final count is always owed, whatever the earlier ones were.
  claim result <= @placed_at + 24h * method.final_day()

  ahead = method.count_days.filter(day => @counts.all(count => count.at < due_at(@placed_at, day)))
  due_at(@placed_at, ahead.min() else method.final_day())
}

pub fn Test.is_void(self) -> Bool { @void_reason is not none }

pub fn Test.is_waiting(self) -> Bool { @stage is :waiting and not @is_void() }

pub fn Test.is_growing(self) -> Bool { @stage is :growing(_) and not @is_void() }

pub fn Test.has_ended(self) -> Bool { @stage is :finished(_) or @is_void() }

// Whether the test has had its final count, and has no mark.
pub spec fn Test.is_sound(self) -> Bool {
  @stage is :finished(done)
    and done.was_on_time(@method)
    and done.wrong_temperature is none
    and every count in done.early_counts { not done.ended_below(count) }
}

pub fn Test.stands(self) -> Bool {
  claim result == @is_sound()

  @stage is :finished(done)
    and done.late_day(@method) is none
    and done.wrong_temperature is none
    and done.fell_from() is none
}

pub spec fn Test.viability(self) -> Int? {
  :finished(done) = @stage else return none
  if @is_void() or @calls_for_retest() { none } else { mean(done.final_count.seedlings) }
}

// A test that's out of tolerance gives no viability to judge, however low its mean, so the verdict
// waits for its retest.
pub fn Test.sale(self) -> Sale? {
  // Marks have no part in it.
  claim result
    == if @method.minimum is some(minimum) and @viability() is some(percent) {
      some(if percent < minimum { Sale.unfit(minimum) } else { Sale.fit(minimum) })
    } else {
      none
    }

  // Rounding never sells a lot that's more than half a point short, or condemns one that isn't.
  claim if result is some(sale) {
    @stage is :finished(done)
      and @method.minimum is some(minimum)
      and (sale is :fit(_))
        == (2 * done.final_count.seedlings.sum()
          >= (2 * minimum - 1) * done.final_count.seedlings.size)
  }

  minimum = try @method.minimum
  :finished(done) = @stage else return none
  if @is_void() or needs_retest(done.final_count.seedlings) { return none }
  if mean(done.final_count.seedlings) >= minimum { :fit(minimum) } else { :unfit(minimum) }
}

// A lot never has two verdicts, and one that has a verdict has no test waiting or growing.
pub proof fn verdict_ends_testing(lot: Lot) {
  claim every test in lot.earlier { test.sale() is none }
  claim if lot.latest.sale() is not none { lot.latest.has_ended() }
}

pub fn Lot.new(method: Method) -> Lot {
  claim result.earlier.is_empty() and result.latest == Test { method }

  Lot { latest: Test { method } }
}

// The first test is number 1.
pub fn Lot.latest_number(self) -> Int { @earlier.size + 1 }

pub fn Lot.test(self, number: Int) -> read Test? {
  if number == @latest_number() { return @latest }
  if number >= 1 { @earlier.get(number - 1) } else { none }
}

// Whether this lot still has the methods, the dates, the marks and all of the counts that it had
// before.
pub spec fn Lot.keeps_records_of(self, was: Lot) -> Bool {
  @earlier.starts_with(was.earlier)
    and @test(was.latest_number()) is some(test)
    and test.keeps_records_of(was.latest)
}

spec fn Test.keeps_records_of(self, was: Test) -> Bool {
  if was.is_void() { return self == was }
  @method == was.method and match was.stage {
    :waiting => true
    :growing(tray) => if @stage is :finished(done) {
      done.placed_at == tray.placed_at
        and done.early_counts.starts_with(tray.counts)
        and @method.keeps_mark(done.wrong_temperature, tray.wrong_temperature)
    } else {
      @stage is :growing(now)
        and now.placed_at == tray.placed_at
        and now.counts.starts_with(tray.counts)
        and @method.keeps_mark(now.wrong_temperature, tray.wrong_temperature)
    }
    :finished(_) => @stage == was.stage
  }
}

// Whether all that has changed is that the waiting test has been placed.
pub spec fn Lot.has_gained_placing(self, was: Lot, placed_at: Moment) -> Bool {
  @earlier == was.earlier
    and @latest == Test { ..was.latest, stage: :growing(Growing { placed_at }) }
}

// Whether all that has changed is that the growing test has this count, and any verdict on it.
pub spec fn Lot.has_gained_count(self, was: Lot, count: Count) -> Bool {
  :growing(tray) = was.latest.stage else return false
  method = was.latest.method
  done = Test {
    method,
    stage: :finished(Finished {
      placed_at: tray.placed_at,
      early_counts: tray.counts,
      final_count: count,
      wrong_temperature: tray.wrong_temperature,
    }),
  }

  if method.count_days.any(day => count.at < tray.placed_at + 24h * day) {
    @earlier == was.earlier
      and @latest == Test { method, stage: @latest.stage }
      and @latest.stage is :growing(now)
      and now.placed_at == tray.placed_at
      and now.counts == tray.counts + [count]
      and now.wrong_temperature == tray.wrong_temperature
  } else if needs_retest(count.seedlings) {
    @earlier == was.earlier + [done] and @latest == Test { method }
  } else {
    @earlier == was.earlier and @latest == done
  }
}

// Whether all that has changed is that the growing test is marked with this temperature.
pub spec fn Lot.has_gained_mark(self, was: Lot, degrees: Int) -> Bool {
  :growing(tray) = was.latest.stage else return false
  @earlier == was.earlier
    and @latest
      == Test { ..was.latest, stage: :growing(Growing { ..tray, wrong_temperature: degrees }) }
    and was.latest.method.is_further(degrees, tray.wrong_temperature)
}

pub fn Lot.record_placing(edit self, placed_at: Moment) {
  require @latest.is_waiting()
  claim @has_gained_placing(old self, placed_at)

  @latest.stage = :growing(Growing { placed_at })
}

pub fn Lot.needs_mark(self, degrees: Int) -> Bool {
  @latest.is_growing()
    and @latest.stage is :growing(tray)
    and @latest.method.is_further(degrees, tray.wrong_temperature)
}

pub fn Lot.mark(edit self, degrees: Int) {
  require @needs_mark(degrees)
  claim @has_gained_mark(old self, degrees)

  :growing(tray) = @latest.stage else panic("only a growing tray is marked")
  @latest.stage = :growing(Growing { ..tray, wrong_temperature: degrees })
}

// After a final count that's out of tolerance, the latest test is a retest that's waiting.
pub fn Lot.record_count(edit self, count: Count) {
  require @latest.is_growing() and count.seedlings.size == @latest.method.replicates
  claim @has_gained_count(old self, count)

  :growing(tray) = @latest.stage else panic("only a growing tray is counted")
  if count.at < due_at(tray.placed_at, @latest.method.final_day()) {
    @latest.stage = :growing(Growing { ..tray, counts: tray.counts + [count] })
  } else if needs_retest(count.seedlings) {
    @earlier.push(Test { ..@latest, stage: :finished(tray.finish(count)) })
    @latest.stage = :waiting
  } else {
    @latest.stage = :finished(tray.finish(count))
  }
}

// Whether all that has changed is that the latest test is void, for this reason.
pub spec fn Lot.was_voided(self, was: Lot, reason: Text) -> Bool {
  @earlier == was.earlier and @latest == Test { ..was.latest, void_reason: reason }
}

pub fn Lot.void(edit self, reason: Text) {
  require not @latest.is_void() and not @latest.stands()
  claim @was_voided(old self, reason)

  @latest.void_reason = reason
}

// Whether all that has changed is that a new test is waiting, with this method.
pub spec fn Lot.was_rebooked(self, was: Lot, method: Method) -> Bool {
  @earlier == was.earlier + [was.latest] and @latest == Test { method }
}

pub fn Lot.rebook(edit self, method: Method) {
  require @latest.is_void()
  claim @was_rebooked(old self, method)

  @earlier.push(replace(edit @latest, Test { method }))
}

fn Growing.finish(self, final_count: Count) -> Finished {
  claim result.final_count == final_count

  Finished {
    placed_at: @placed_at,
    early_counts: @counts,
    final_count,
    wrong_temperature: @wrong_temperature,
  }
}
