test "a reading is rounded half up, on both sides of zero" {
  for hundredths in -5000..=5000 {
    expect degrees(F64(hundredths) / 100.0) == (hundredths + 50).floor_div(100)
  }
}

test "a shelf that's listed twice, once with no reading, doesn't look empty or hide a hot tray" {
  var listings: List<Listing> = [
    Listing { name: "A1", reading: 20.0, tray: none },
    Listing { name: "A1", reading: none, tray: "stray" },
    Listing { name: "H1", reading: 45.0, tray: "oat/1" },
    Listing { name: "H1", reading: F64.infinity(), tray: "oat/1" },
  ]

  if each(false, true) { listings.reverse() }
  expect of(listings) == ShelfList {
    shelves: [Shelf { name: "H1", temperature: 45, tray: "oat/1" }],
    unreadable: Set.of(["A1", "H1"]),
  }
}
