const nodes = "shelter north 5 of 9\nshelter south 0 of 4\nreader county 4\n"

fn mistake_in(text: Str) -> Text {
  _ = parse(text) catch e { return e.message }
  "no mistake"
}

fn mistake_in_step(line: Str) -> Text { mistake_in(nodes + line).trim_prefix("line 4: ") }

test "every command is read" {
  steps = """
    # A comment, and a blank line.

    arrive north 3  # A family.
    leave south 1
    recount north 9
    recount south 0
    shift county 1 from south to north
    lend county on
    lend county off
    cut north
    cut south county
    mend north
    mend south county
    crash county
    restart south
    loss 30
    repeats 10
    delay 4
    tick
    tick 7
    show
    settle
    """
  scenario = parse(nodes + steps)
  expect scenario.setup.shelters[0] == ShelterSetup { name: "north", register: Register.new(5, 9) }
  expect scenario.setup.readers == [ReaderSetup { name: "county", tolerance: 4 }]
  expect scenario.steps == [
    :record(0, :arrival, 3),
    :record(1, :departure, 1),
    :recount(0, 9),
    :recount(1, 0),
    :shift(0, 1, Route { from: 1, to: 0 }),
    :lend(0, true),
    :lend(0, false),
    :cut(0, none),
    :cut(1, 0),
    :mend(0, none),
    :mend(1, 0),
    :crash(:reader(0)),
    :restart(:shelter(1)),
    :loss(30),
    :repeats(10),
    :delay(4),
    :tick(1),
    :tick(7),
    :show,
    :settle,
  ]
}

test mistake_in {
  ""                 => "a script needs at least one shelter and one reader"
  "reader r 3"       => "line 1: list the shelters, then the readers, and then the steps"
  "shelter a 3 of 2" => "line 1: a has more free beds than beds"
  "shelter a 3"      => "line 1: expected shelter NAME FREE of BEDS, but found \"shelter a 3\""
}

test mistake_in_step {
  "shelter east 1 of 1"   => "list the shelters, then the readers, and then the steps"
  "tick\nreader state 4"  => "line 5: list the shelters, then the readers, and then the steps"
  "reader state 1"        => "a tolerance needs a bed for each shelter, so at least 2"
  "reader north 4"        => "the name north is taken"
  "reader a\u{1b}b 4"     => "a name can't have control characters"
  "arrive county 1"       => "expected a shelter, but found \"county\""
  "cut north south"       => "expected a reader, but found \"south\""
  "crash east"            => "expected a shelter or a reader, but found \"east\""
  "arrive north -1"       => "expected a number from 0 to 1,000,000, but found \"-1\""
  "leave north 1000001"   => "expected a number from 0 to 1,000,000, but found \"1000001\""
  "loss 101"              => "expected a number from 0 to 100, but found \"101\""
  "delay 0"               => "expected a number from 1 to 100, but found \"0\""
  "tick soon"             => "expected a number of ticks, but found \"soon\""
  "arrive north"          => "expected arrive SHELTER PEOPLE, but found \"arrive north\""
  "recount south 5"       => "south has more free beds than beds"
  "recount county x"      => "expected a shelter, but found \"county\""
  "recount north -1"      => "expected a number from 0 to 1,000,000, but found \"-1\""
  "recount north 1000001" => "expected a number from 0 to 1,000,000, but found \"1000001\""
  "recount north 1 2"     => "expected recount SHELTER FREE, but found \"recount north 1 2\""
  "lend north on"         => "expected a reader, but found \"north\""
  "lend county yes"       => "expected lend READER on|off, but found \"lend county yes\""
  "lend county"           => "expected lend READER on|off, but found \"lend county\""
  "dance"                 => "expected a command, but found \"dance\""
}
