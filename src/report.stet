// Puts the book into words.
import time
import unicode
import ./book { Book, Tray }
import ./lot { Finished, Method, Test }
import ./viability { Seedlings, mean, needs_retest, spread, tolerance }

// Returns a table with a row for each test.
pub fn of(book: Book) -> Text {
  var rows: List<List<Text>> = [["LOT", "TEST", "SHELF", "SEEDLINGS", "VIABILITY", "STATUS"]]
  for name, lot in book.lots {
    for index, test in lot.earlier {
      rows.push(row(book, Tray { lot: name, test_number: index + 1 }, test))
    }

    rows.push(row(book, Tray { lot: name, test_number: lot.latest_number() }, lot.latest))
  }

  unicode.format_table(rows, [])
}

fn row(book: Book, tray: Tray, test: Test) -> List<Text> {
  TestCells { seedlings, viability, status } = test_cells(test)
  [tray.lot, "{tray.test_number}", book.shelf_of(tray) else "", seedlings, viability, status]
}

data TestCells { seedlings: Text = "", viability: Text = "", status: Text }

fn test_cells(test: Test) -> TestCells {
  claim if test.is_void() { result.viability == "" }

  // A void test's status has only its reason and its marks, so no verdict on sale.
  claim if test.void_reason is some(reason) {
    result.status == match test.stage {
      :waiting => "void: {reason}"
      :growing(growing) => "void: {reason}{chamber_mark(growing.wrong_temperature)}"
      :finished(done) => "void: {reason}{final_marks(done, test.method)}"
    }
  }

  // A verdict on sale comes before the marks, and beside the viability that was judged.
  claim if test.viability() is some(percent) { result.viability == "{percent}%" }
  claim if not test.is_void() and test.stage is :finished(done) {
    result.status
      == tolerance_verdict(done.final_count.seedlings)
        + sale_verdict(test)
        + final_marks(done, test.method)
  }

  // A void test keeps its count and its marks, and this takes the place of the rest of its status.
  voided: Text? = test.void_reason.map(reason => "void: {reason}")
  match test.stage {
    :waiting => TestCells {
      status: voided else "waiting to be placed at {test.method.temperature} °C",
    }
    :growing(growing) => {
      state = voided else "growing, next count at {minute(growing.next_count_at(test.method))}"
      TestCells {
        seedlings: growing.counts.last().map(count => list_counts(count.seedlings)) else "",
        status: "{state}{chamber_mark(growing.wrong_temperature)}",
      }
    }
    :finished(done) => {
      counts = done.final_count.seedlings
      TestCells {
        seedlings: list_counts(counts),
        // The mean of a void or rejected test is no result, so it's kept out of that column.
        viability: if test.is_void() or needs_retest(counts) { "" } else { "{mean(counts)}%" },
        status: (voided else verdicts(test, counts)) + final_marks(done, test.method),
      }
    }
  }
}

fn final_marks(done: Finished, method: Method) -> Text {
  late = done.late_day(method).map(day => " (counted late, on day {day})") else ""
  fell = done.fell_from().map(count => " (count fell from {list_counts(count.seedlings)})") else ""
  "{late}{chamber_mark(done.wrong_temperature)}{fell}"
}

fn chamber_mark(wrong_temperature: Int?) -> Text {
  if wrong_temperature is some(degrees) { " (chamber was at {degrees} °C)" } else { "" }
}

// What a test's final count has decided, in the words of both the report and `run`.
pub fn verdicts(test: Test, final_count: Seedlings) -> Text {
  tolerance_verdict(final_count) + sale_verdict(test)
}

fn tolerance_verdict(seedlings: Seedlings) -> Text {
  allowed = "{tolerance(seedlings.size, mean(seedlings))} for a mean of {mean(seedlings)}%"
  if needs_retest(seedlings) {
    "retest booked: spread {spread(seedlings)} exceeds {allowed}"
  } else {
    "accepted: spread {spread(seedlings)} is within {allowed}"
  }
}

fn sale_verdict(test: Test) -> Text {
  claim (result == "") == (test.method.minimum is none or test.viability() is none)
  claim if test.method.minimum is some(minimum) and test.viability() is some(percent) {
    result.starts_with(", fit for sale") == (percent >= minimum)
      and result.starts_with(", unfit") == (percent < minimum)
  }

  match test.sale() {
    some(:fit(minimum)) => ", fit for sale: meets the minimum of {minimum}%"
    some(:unfit(minimum)) => ", unfit: below the minimum of {minimum}%"
    none => ""
  }
}

pub fn list_counts(seedlings: Seedlings) -> Text { seedlings.map(count => "{count}").join(" ") }

pub fn minute(moment: Moment) -> Text {
  clock = time.time_of_day(moment)
  "{time.date(moment)} {clock.hour.zero_pad(2)}:{clock.minute.zero_pad(2)} UTC"
}
