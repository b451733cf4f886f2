// Lets the robot's library have its folder, without that folder ever being created.
//
// The runtime sets up the library's sandbox before main, and creates any folder that's granted to
// it. So the grant can't come from --robot, which may be mistyped. It comes from a variable, which
// `run` sets for itself once it has found the folder.
import error
import exec { EnvVar }
import system { Setting }

// Starts the same command again in this process, unless this is already that second start.
pub fn restart_with_grant(folder: Setting) {
  if Env.get("GERMINATE_GRANTED_FOLDER") == folder { return }
  var settings: List<EnvVar> = [EnvVar { name: "GERMINATE_GRANTED_FOLDER", value: folder }]

  // The runtime's own variables aren't inherited like the rest.
  for name in Env.names() {
    if name.starts_with("STET_") and Env.get_any(name) is some(value) {
      settings.push(EnvVar { name: system.any_setting(name), value })
    }
  }

  reason = exec.replace(
    exec.any_command(["/proc/self/exe"] + Env.args().map(word => "{word}")),
    exec.Start { argv0: "germinate", settings, input_permit: exec.any_input() },
  )

  fail error.other("couldn't start again with the robot's folder: {reason}")
}
