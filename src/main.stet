// Where the program starts, and the claims that hold for all of it.
import cli
import io
import ./book { Book }
import ./book_file
import ./chambers
import ./command_line
import ./commands
import ./identity { PinnedFolder }
import ./pairing { Pairing }
import ./robot { Robot }
import ./rounds

// The claims in rounds.stet, pairing.stet and book_file.stet hold for the whole program, since
// there's no other way to move a tray, to record a step or to write a file.
claim never uses Robot.place except [chambers.place]
claim never uses Robot.remove except [chambers.remove]
claim never uses chambers.place except [rounds.place_waiting_trays]
claim never uses chambers.remove except [rounds.remove_ended_trays, rounds.remove_stray_void_trays]
claim never uses Book.record_placing except [rounds.place_waiting_trays]
claim never uses Book.record_count except [rounds.count_due_trays]
claim never uses Book.record_temperatures except [rounds.list_shelves, rounds.place_waiting_trays]
claim never uses Book.record_removal except [rounds.remove_ended_trays]
claim never uses Book.free_lost_shelves except [rounds.assign_shelves]
claim never uses Book.assign_shelves except [rounds.assign_shelves]
claim never uses Book.void except [commands.void_tests]
claim never uses Book.rebook except [commands.rebook_lots]

// No tray is looked at or moved except just after a check of the robot's folder.
claim before Robot.shelves inside Pairing.call_robot { PinnedFolder.check returned _ }
claim before Robot.place inside Pairing.call_robot { PinnedFolder.check returned _ }
claim before Robot.count inside Pairing.call_robot { PinnedFolder.check returned _ }
claim before Robot.remove inside Pairing.call_robot { PinnedFolder.check returned _ }

// Pairing.open takes a run's locks and its robot, and lets the robot's library have its folder.
claim never uses files except [files.read, io.make_folders, book_file.change, Pairing.open, Robot]

fn main() -> u8 {
  options = command_line.read() catch e { return cli.report(e) }
  lab: Path = options.lab?.path() else "lab"
  commands.perform(lab, options.command) catch e { return io.report(1, "germinate: {e}") }
  0
}
