// Turns the robot's list of shelves into whole degrees, which are all that the lab works in.
import ./book { Shelf }
import ./robot { Listing }

// `unreadable` names the shelves that had no usable reading, and so count as unlisted.
pub data ShelfList { shelves: List<Shelf>, unreadable: Set<Text> }

pub fn of(listings: [Listing]) -> ShelfList {
  claim every shelf in result.shelves {
    any listing in listings {
      listing.name == shelf.name
        and listing.tray == shelf.tray
        and degrees(listing.reading) == shelf.temperature
    }
  }

  // No shelf is left out for another's reading, and no tray for any reading but its own.
  claim every listing in listings {
    if degrees(listing.reading) is some(temperature) {
      result.shelves.has(Shelf { name: listing.name, temperature, tray: listing.tray })
        or listing.tray is none
          and any same in listings { same.name == listing.name and degrees(same.reading) is none }
    }
  }

  unreadable = Set.of(listings.filter(one => degrees(one.reading) is none).map(one => one.name))
  var shelves = List<Shelf>()
  for listing in listings {
    temperature = degrees(listing.reading) else continue

    // If a shelf is listed twice, the listing that's left out may be the one with its tray.
    if listing.tray is none and unreadable.has(listing.name) { continue }
    shelves.push(Shelf { name: listing.name, temperature, tray: listing.tray })
  }

  ShelfList { shelves, unreadable }
}

// Rounds half up. Adding 0.5 first would also round up some readings that are just below a half.
fn degrees(reading: F64?) -> Int? {
  exact = try reading
  (if exact - exact.floor() < 0.5 { exact.floor() } else { exact.ceil() }).to_int()
}
