// Puts the book into words.
import time
import unicode
import ./book { Book, Tray }
import ./lot { Finished, Method, Test }
import ./viability { Seedlings, mean, needs_retest, spread, tolerance }

// Returns a table with a row for each test.
pub fn of(book: Book) -> Text {
  var rows: List<List<Text>> = [["LOT", "TEST", "SHELF", "SEEDLINGS", "VIABILITY", "STATUS"]]
  for name, lot in book.lots {
    for index, test in lot.earlier {
      rows.push(tray_cells(book, Tray { lot: name, test_number: index + 1 }) + test_cells(test))
    }

    latest = Tray { lot: name, test_number: lot.latest_number() }
    rows.push(tray_cells(book, latest) + test_cells(lot.latest))
  }

  unicode.format_table(rows, [])
}

fn tray_cells(book: Book, tray: Tray) -> List<Text> {
  [tray.lot, "{tray.test_number}", book.shelf_of(tray) else ""]
}

// Returns a test's seedlings, its viability and its status.
fn test_cells(test: Test) -> List<Text> {
  claim if test.is_void() { result[1] == "" }

  // A void test's status has only its reason and its marks, so no verdict on sale.
  claim if test.void_reason is some(reason) {
    result[2] == match test.stage {
      :waiting => "void: {reason}"
      :growing(growing) => "void: {reason}{chamber_mark(growing.wrong_temperature)}"
      :finished(done) => "void: {reason}{final_marks(done, test.method)}"
    }
  }

  // A verdict on sale comes before the marks, and beside the viability that was judged.
  claim if test.viability() is some(percent) { result[1] == "{percent}%" }
  claim if not test.is_void() and test.stage is :finished(done) {
    result[2]
      == "{verdict(done.final_count.seedlings)}{sale_verdict(test)}{final_marks(done, test.method)}"
  }

  (seedlings, marks): (Text, Text) = match test.stage {
    :waiting => ("", "")
    :growing(growing) => (
      growing.counts.last().map(count => list_counts(count.seedlings)) else "",
      chamber_mark(growing.wrong_temperature),
    )
    :finished(done) => (list_counts(done.final_count.seedlings), final_marks(done, test.method))
  }

  if test.void_reason is some(reason) { return [seedlings, "", "void: {reason}{marks}"] }
  match test.stage {
    :waiting => [seedlings, "", "waiting to be placed at {test.method.temperature} °C"]
    :growing(growing) => [
      seedlings,
      "",
      "growing, next count at {minute(growing.next_count_at(test.method))}{marks}",
    ]
    :finished(done) => {
      // The mean of a rejected test is no result, so it's kept out of that column.
      counts = done.final_count.seedlings
      viability = if needs_retest(counts) { "" } else { "{mean(counts)}%" }
      [seedlings, viability, "{verdict(counts)}{sale_verdict(test)}{marks}"]
    }
  }
}

fn final_marks(done: Finished, method: Method) -> Text {
  late = done.late_day(method).map(day => " (counted late, on day {day})") else ""
  fell = done.fell_from().map(count => " (count fell from {list_counts(count.seedlings)})") else ""
  "{late}{chamber_mark(done.wrong_temperature)}{fell}"
}

fn chamber_mark(wrong_temperature: Int?) -> Text {
  if wrong_temperature is some(degrees) { " (chamber was at {degrees} °C)" } else { "" }
}

pub fn verdict(seedlings: Seedlings) -> Text {
  allowed = "{tolerance(seedlings.size, mean(seedlings))} for a mean of {mean(seedlings)}%"
  if needs_retest(seedlings) {
    "retest booked: spread {spread(seedlings)} exceeds {allowed}"
  } else {
    "accepted: spread {spread(seedlings)} is within {allowed}"
  }
}

pub fn sale_verdict(test: Test) -> Text {
  claim (result == "") == (test.method.minimum is none or test.viability() is none)
  claim if test.method.minimum is some(minimum) and test.viability() is some(percent) {
    result.starts_with(", fit for sale") == (percent >= minimum)
      and result.starts_with(", unfit") == (percent < minimum)
  }

  match test.sale() {
    some(:fit(minimum)) => ", fit for sale: meets the minimum of {minimum}%"
    some(:unfit(minimum)) => ", unfit: below the minimum of {minimum}%"
    none => ""
  }
}

pub fn list_counts(seedlings: Seedlings) -> Text { seedlings.map(count => "{count}").join(" ") }

pub fn minute(moment: Moment) -> Text {
  clock = time.time_of_day(moment)
  "{time.date(moment)} {clock.hour.zero_pad(2)}:{clock.minute.zero_pad(2)} UTC"
}
