// These tests run the real main on a simulated machine. end_to_end/ has more, by subject.
import server/scenarios { CommandResult, run_command, write_file }

const storm_script: [u8] = embed "../examples/storm.txt"
const storm_output: [u8] = embed "../examples/storm.out"

pub fn with_tool(scene: fn()) { scenarios.run(main, autostart: false, scene) }

test "the example prints what it's said to" with scenarios {
  with_tool(() => {
    write_file("storm.txt", storm_script)
    expect run_command("run storm.txt") == CommandResult { stdout: storm_output.utf8_lossy() }
  })
}
