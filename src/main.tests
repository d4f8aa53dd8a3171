// The tests of whole commands are in tests/, in a file for each subject. A helper that only one of
// those needs is at its top, and those that several need are in tests/helpers/.
import server/scenarios

// Runs a scene in which each command is the real main, on a simulated machine whose clock starts in
// March 2027.
pub fn with_empty_machine(scene: fn()) { scenarios.run(main, autostart: false, scene) }
