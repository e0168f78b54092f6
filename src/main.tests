// The tests in commands/ use this to run the real main on a simulated machine.
import server/scenarios

pub fn with_tool(scene: fn()) { scenarios.run(main, autostart: false, scene) }
