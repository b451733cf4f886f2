const method = Method { temperature: 20, replicates: 2, count_days: [7, 4, 2] }

fn day(number: Int) -> Moment { Moment.epoch() + 24h * number }

fn placed_lot() -> Lot {
  var lot = Lot.new(method)
  lot.record_placing(day(0))
  lot
}

fn Lot.next_count_at(self) -> Moment? {
  if @latest.stage is :growing(tray) { tray.next_count_at(@latest.method) } else { none }
}

test "each count day comes in turn, in whatever order they were entered" {
  var lot = placed_lot()
  for number in [2, 4, 7] {
    expect lot.next_count_at() == day(number)
    lot.record_count(Count { at: day(number), seedlings: [90, 92] })
  }

  expect lot.latest.stage is :finished(done) and done.early_counts.size == 2
}

test "a late count stands for the days that were missed" {
  var lot = placed_lot()
  lot.record_count(Count { at: day(5), seedlings: [60, 62] })
  expect lot.next_count_at() == day(7)
}

test "a count just before the last day isn't final, and books no retest" {
  var lot = placed_lot()
  lot.record_count(Count { at: day(7) - 1s, seedlings: [10, 90] })
  expect lot.next_count_at() == day(7) and lot.latest_number() == 1
}

test "a lot is retested until its replicates agree" {
  var lot = placed_lot()
  lot.record_count(Count { at: day(7), seedlings: [70, 90] })
  expect lot.latest.stage is :waiting and lot.latest_number() == 2

  lot.record_placing(day(8))
  lot.record_count(Count { at: day(15), seedlings: [71, 91] })
  expect lot.latest.stage is :waiting and lot.latest_number() == 3

  lot.record_placing(day(15))
  lot.record_count(Count { at: day(22), seedlings: [80, 82] })
  expect lot.latest.stage is :finished(_) and lot.latest_number() == 3
}

test "a count day far in the future never comes early" {
  far = Method { ..method, count_days: [Int.max_value()] }
  expect Growing { placed_at: day(0) }.next_count_at(far) > day(1_000_000)
}

test "any two temperatures can be compared, however far apart" {
  coldest = Method { ..method, temperature: Int.min_value() }
  expect coldest.is_further(Int.max_value(), 0) and not coldest.is_further(0, Int.max_value())
}
