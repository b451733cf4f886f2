// Looks at the simulated machine's folders, and changes them behind the tool's back.
import io
import server/scenarios { main_host }

// Every name on the disk, with what each file has in it.
pub fn disk_contents() -> List<(Text, Text)> {
  main_host().run_function(() => io.walk(".", _ => true).map(entry => {
    (entry.name, if entry.stat.kind is :file { io.read_text(entry.path) } else { "" })
  }))
}

pub fn copy_folder(from: Str, to: Str) {
  main_host().run_function(() => {
    io.make_folders("./{to}")
    for name in io.list_names("./{from}") { io.copy_file("./{from}/{name}", "./{to}/{name}") }
  })
}
