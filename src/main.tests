// The tests of the whole tool are in scenarios/, with a file for each subject. They all start here,
// since only this file can see `main`.
import server/scenarios

// Runs a scene on a simulated machine that has the tool, and a folder for its robot.
pub fn with_tool(scene: fn()) {
  scenarios.run(main, autostart: false, files: [("robot/setup.json", `{}`)], scene)
}
