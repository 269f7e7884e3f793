// These tests run the real main on a simulated machine. end_to_end/ has more, by subject.
import server/scenarios { CommandResult, run_command, write_file }

const readme: [u8] = embed "../README.md"
const storm_script: [u8] = embed "../examples/storm.txt"
const storm_output: [u8] = embed "../examples/storm.out"

pub fn with_tool(scene: fn()) { scenarios.run(main, autostart: false, scene) }

// The README's text between the first `start` and the next `end`.
fn in_readme(start: Str, end: Str) -> Text {
  text = readme.utf8_lossy()
  rest = text.cut_text(start).1 else panic("the README should have this")
  rest.cut_text(end).0
}

test "the README's first run prints what it shows" with scenarios {
  script = in_readme("tmp/main run - <<'END'\n", "END\n")
  with_tool(() => {
    expect run_command("run -", input: script)
      == CommandResult { stdout: in_readme("```text\n", "```") }
  })
}

test "the example prints what it's said to" with scenarios {
  with_tool(() => {
    write_file("storm.txt", storm_script)
    expect run_command("run storm.txt") == CommandResult { stdout: storm_output.utf8_lossy() }
  })
}

test "a step that changes nothing gets a row, and a tick above 9999 widens its row" with scenarios {
  input = """
    shelter north 30 of 40
    shelter south 20 of 30
    shelter annex 0 of 0
    reader county 10
    reader state 20
    crash north
    crash north
    restart south
    cut south state
    arrive annex 1
    leave south 0
    tick 9999
    arrive south 1
    tick 3
    """
  timeline = """
    tick  true  county ±10  shares    state ±20  shares    pending  event
    0     50    43..57      4/3/3     36..64     7/7/6     0/0/0    start
    0     50    43..57      4/3/3     36..64     7/7/6     0/0/0    north crashes
    0     50    43..57      4/3/3     36..64     7/7/6     0/0/0    north crashes
    0     50    43..57      4/3/3     36..64     7/7/6     0/0/0    south restarts
    0     50    43..57      4/3/3     36..64     7/7/6     0/0/0    south is cut off from state
    0     50    43..57      4/3/3     36..64     7/7/6     0/0/0    1 arrival at annex (1 refused: it's full)
    0     50    43..57      4/3/3     36..64     7/7/6     0/0/0    0 departures at south
    9999  49    43..57      4/3/3     36..64     7/7/6     0/0/0    1 arrival at south; south accepts 1
    10001  49    42..56      4/3/3     36..64     7/7/6     0/0/0    county updates
    10002  49    42..56      4/3/3     36..64     7/7/6     0/0/0    end
      nothing is pending
    messages: 7000 sent, 0 repeated, 1000 lost
    changes: 1 recorded, 1 accepted, 0 pending

    """
  with_tool(() => {
    write_file("night.txt", input)
    expect run_command("run night.txt") == CommandResult { stdout: timeline }
  })
}
