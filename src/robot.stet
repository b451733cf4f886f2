// The lab robot's Python library. robot.py answers the port.
import glue
import grants

// Long enough for the arm to cross the room and photograph a tray.
const time_limit = 10m

// `reading` is the shelf's temperature in °C, or none if the library gave no number.
pub data Listing { name: Text, reading: F64?, tray: Text? }

pub data Photograph { at: Moment, seedlings: List<Int> }

// The session to the chambers.
pub foreign type Session

// A call may take effect and still give no answer, so each of these is safe to repeat.
pub port Robot {
  // This doesn't call the library, since a crash or a hang here couldn't be contained.
  Session.open(folder: grants.Writable) -> Session

  // Any other call connects too if it has to, as it does after a crash.
  Session.connect(self) within time_limit -> ok | failed(glue.LibraryError)

  // The robot says when trays were placed and counted, so its clock also says when they're due.
  Session.now(self) within time_limit -> ok(Moment) | failed(glue.LibraryError)

  Session.shelves(self) readonly within time_limit -> ok(List<Listing>) | failed(glue.LibraryError)

  // The label of every tray that's in a chamber, even on a shelf that's no longer listed.
  Session.held_trays(self) readonly within time_limit -> ok(List<Text>) | failed(glue.LibraryError)

  // Returns when the tray was first put there.
  Session.place(self, tray: Str, shelf: Str, replicates: Int, seeds: Int) within time_limit
    -> ok(Moment) | failed(glue.LibraryError)

  Session.count(self, tray: Str, replicates: Int, seeds: Int) within time_limit
    -> ok(Photograph) | failed(glue.LibraryError)
    guarded claim if result is :ok(photograph) {
      photograph.seedlings.size == replicates
        and photograph.seedlings.all(count => 0 <= count <= seeds)
    }

  Session.remove(self, tray: Str) within time_limit -> ok | failed(glue.LibraryError)
}
