// Mistakes in a script, which are reported before anything runs. ../script.tests has more.
import server/scenarios { run_command, write_file }
import ../main { with_tool }
import ./openings { four_shelters, two_shelters_one_nearly_empty, two_tiny_shelters }
import ./playing { refused, run }

test "a script that can't be read is refused before anything runs" with scenarios {
  expect run("run x") == refused("\"x\": no such file or folder")
  expect run("run -", two_tiny_shelters + "tick\ncut r")
    == refused("line 5: expected a shelter, but found \"r\"")
  with_tool(() => {
    write_file("binary", [u8(255)])
    expect run_command("run binary") == refused("the script isn't UTF-8")
  })
}

test "a tolerance needs a bed for each shelter" with scenarios {
  input = "shelter north 30 of 40\nshelter south 20 of 30\nreader county 1\narrive north 1\n"
  expect run("run -", input)
    == refused("line 3: a tolerance needs a bed for each shelter, so at least 2")
}

test "a shift from a shelter to itself is a mistake in the script" with scenarios {
  steps = each(
    "arrive west 2\nshift county 2 from west to west",
    "arrive west 2\nshift county 4 from west to west",
    "crash county\nshift county 0 from north to north",
  )
  expect run("run -", four_shelters + steps)
    == refused("line 7: a shift can't be from a shelter to itself")
}

test "a lend step needs a reader, and on or off" with scenarios {
  expect run("run -", four_shelters + "arrive north 3\nlend county yes")
    == refused("line 7: expected lend READER on|off, but found \"lend county yes\"")
  expect run("run -", four_shelters + "lend north on")
    == refused("line 6: expected a reader, but found \"north\"")
}

test "a recount needs a shelter, and a figure within its beds" with scenarios {
  setup = two_shelters_one_nearly_empty
  expect run("run -", setup + "arrive south 1\nrecount south 21")
    == refused("line 5: south has more free beds than beds")
  expect run("run -", setup + "recount north")
    == refused("line 4: expected recount SHELTER FREE, but found \"recount north\"")
  expect run("run -", setup + "recount county 3")
    == refused("line 4: expected a shelter, but found \"county\"")
}
