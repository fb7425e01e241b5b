// Runs the real server on a simulated network, disk and clock. The tests that do so are called
// scenes, and are in scenes/, with a file for each subject.
import server/scenarios

pub const first_designer = ["DESIGNER_NAME=ama", "DESIGNER_PASSWORD=ama password"]

pub fn with_server(scenario: fn()) { scenarios.run(main, settings: first_designer, scenario) }

// For a scene that saves some data itself, and then has to start the server.
pub fn serve() -> u8 { main() }
