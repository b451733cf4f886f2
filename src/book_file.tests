// A book from the middle of a run, with a retest, an accepted test, a first test and a lot that
// waits.
const saved_book: [u8] = embed "../testdata/book.json"

// The same, as it was saved before each test had its own method.
const book_v1: [u8] = embed "../testdata/book_v1.json"

// Returns that book in each form, with one part changed.
fn edited(part: Str, replacement: Str) -> Text {
  text = each(saved_book, book_v1).utf8() else panic("JSON is text")
  expect text.count(part) == 1
  text.replace(part, replacement)
}

fn breaks_a_rule(text: Str) -> Bool {
  _ = decode(text) catch e { return "{e}".contains("breaks a rule") }
  false
}

test "a book that an earlier version saved is read, with nothing lost" {
  expect json.encode(decode(each(saved_book, book_v1))).bytes == saved_book.trim()
}

test "a count has to have its method's number of replicates" {
  (counts, fewer) = each(
    ("[70,90,80,80]}}", "[70,90]}}"),  // The final count of a test that was retested,
    ("[70,90,80,80]}]", "[70,90]}]"),  // and its early count.
    ("[59,64,59,59]", "[59,64]"),      // The same, of a test that was accepted.
    ("[35,44,41,35]", "[35,44]"),
    ("[45,49,40,57]", "[45,49,40]"),  // A tray that's still growing.
  )

  expect breaks_a_rule(edited(counts, fewer))
}

test "a final count can't be dated before its method's last day" {
  seedlings = each("[70,90,80,80]", "[59,64,59,59]")
  early = edited(
    `08T09:00:00.000Z","seedlings":` + seedlings,
    `08T08:59:59.999Z","seedlings":` + seedlings,
  )
  expect breaks_a_rule(early)
}

test "a test has to be retested exactly when it's out of tolerance" {
  (counts, other) = each(("[70,90,80,80]}}", "[80,80,80,80]}}"), ("[59,64,59,59]", "[39,84,59,59]"))
  expect breaks_a_rule(edited(counts, other))
}

test "a tray can't have two shelves" {
  expect breaks_a_rule(edited(`"shelves":{`, `"shelves":{"A3":{"lot":"pea","test_number":1},`))
}

test "a growing tray can't be without its shelf" {
  // The second leaves a shelf for the lot, but for its earlier test.
  (kept, other) = each((`"lot":"pea"`, `"lot":"bean"`), (`"test_number":2`, `"test_number":1`))
  expect breaks_a_rule(edited(kept, other))
}

test "a shelf can only be kept for a test that has been booked" {
  (lot, test_number, is_booked) = each(
    ("bean", 1, true),
    ("oat", 1, true),
    ("bean", 2, false),
    ("rye", 2, false),
    ("rye", 0, false),
    ("rice", 1, false),
  )

  shelf = "\"A3\":\{\"lot\":\"{lot}\",\"test_number\":{test_number}},"
  expect breaks_a_rule(edited(`"shelves":{`, `"shelves":{` + shelf)) == not is_booked
}

test "only a result with a mark can be void" {
  mark = each("", `,"wrong_temperature":45`)
  text = saved_book.utf8() else panic("JSON is text")
  voided = text.replace("[59,64,59,59]}}}", "[59,64,59,59]}" + mark + `}},"void_reason":"too low"`)
  expect voided != text and breaks_a_rule(voided) == (mark == "")
}
