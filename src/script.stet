// Reads a scenario from a script, which has a command on each line. README.md lists them.
import ./network { Delay, Percent }
import ./region { Node }
import ./register { Beds, Register }
import ./scenario { ReaderSetup, Route, Scenario, Setup, ShelterSetup, Step }

pub data ScriptError { message: Text }

// The nodes that have been listed so far.
type Names = Map<Text, Node>

pub fn parse(text: Str) -> Scenario {
  var scenario = Scenario {}, names: Names = Map()
  for index, line in text.lines() {
    words = line.cut('#').0.words().list()
    add_line(edit scenario, edit names, words) catch e {
      fail ScriptError { message: "line {index + 1}: {e.message}" }
    }
  }

  if scenario.setup.readers.is_empty() {
    fail ScriptError { message: "a script needs at least one shelter and one reader" }
  }

  scenario
}

fn add_line(edit scenario: Scenario, edit names: Names, words: [Str]) {
  out_of_order = ScriptError { message: "list the shelters, then the readers, and then the steps" }
  match words {
    [] => {}
    ["shelter", name, free, "of", capacity] => {
      if not scenario.setup.readers.is_empty() { fail out_of_order }
      add_shelter(edit scenario.setup, edit names, name, parse_beds(free), parse_beds(capacity))
    }
    ["reader", name, tolerance] => {
      if scenario.setup.shelters.is_empty() or not scenario.steps.is_empty() { fail out_of_order }
      add_reader(edit scenario.setup, edit names, name, parse_beds(tolerance))
    }
    else => scenario.steps.push(parse_step(scenario.setup, names, words))
  }
}

fn add_shelter(edit setup: Setup, edit names: Names, name: Str, free: Beds, capacity: Beds) {
  add_name(edit names, name, :shelter(setup.shelters.size))
  check_free_beds(name, free, capacity)
  setup.shelters.push(ShelterSetup { name, register: Register.new(free, capacity) })
}

fn check_free_beds(name: Str, free: Beds, capacity: Beds) {
  if free > capacity {
    fail ScriptError { message: "{name} has more free beds than beds" }
  }
}

fn add_reader(edit setup: Setup, edit names: Names, name: Str, tolerance: Beds) {
  add_name(edit names, name, :reader(setup.readers.size))
  least = setup.shelters.size
  if tolerance < least {
    fail ScriptError { message: "a tolerance needs a bed for each shelter, so at least {least}" }
  }

  setup.readers.push(ReaderSetup { name, tolerance })
}

fn add_name(edit names: Names, name: Str, node: Node) {
  if name.chars.any(c => c.is_unsafe_to_print()) {
    fail ScriptError { message: "a name can't have control characters" }
  }

  if names.has(name) { fail ScriptError { message: "the name {name} is taken" } }
  names[name] = node
}

fn parse_step(setup: Setup, names: Names, words: [Str]) -> Step {
  match words {
    ["arrive", shelter, count] => :record(find_shelter(names, shelter), :arrival, parse_beds(count))
    ["leave", shelter, count] =>
      :record(find_shelter(names, shelter), :departure, parse_beds(count))
    ["recount", name, figure] => {
      shelter = find_shelter(names, name)
      free = parse_beds(figure)
      check_free_beds(name, free, setup.shelters[shelter].register.capacity)
      :recount(shelter, free)
    }
    ["shift", reader, beds, "from", from, "to", to] =>
      :shift(find_reader(names, reader), parse_beds(beds), parse_route(names, from, to))
    ["lend", reader, "on"] => :lend(find_reader(names, reader), true)
    ["lend", reader, "off"] => :lend(find_reader(names, reader), false)
    ["cut", shelter] => :cut(find_shelter(names, shelter), none)
    ["cut", shelter, reader] => :cut(find_shelter(names, shelter), find_reader(names, reader))
    ["mend", shelter] => :mend(find_shelter(names, shelter), none)
    ["mend", shelter, reader] => :mend(find_shelter(names, shelter), find_reader(names, reader))
    ["crash", node] => :crash(find_node(names, node))
    ["restart", node] => :restart(find_node(names, node))
    ["loss", percent] => :loss(parse_percent(percent))
    ["repeats", percent] => :repeats(parse_percent(percent))
    ["delay", ticks] => :delay(parse_delay(ticks))
    ["tick"] => :tick(1)
    ["tick", count] => :tick(parse_ticks(count))
    ["show"] => :show
    ["settle"] => :settle
    else => fail expected(usage(words[0]), words.join(" "))
  }
}

fn usage(command: Str) -> Text {
  match command {
    "shelter" => "shelter NAME FREE of BEDS"
    "reader" => "reader NAME TOLERANCE"
    "arrive" | "leave" => "{command} SHELTER PEOPLE"
    "recount" => "recount SHELTER FREE"
    "shift" => "shift READER BEDS from SHELTER to SHELTER"
    "lend" => "lend READER on|off"
    "cut" | "mend" => "{command} SHELTER [READER]"
    "crash" | "restart" => "{command} NAME"
    "loss" | "repeats" => "{command} PERCENT"
    "delay" => "delay TICKS"
    "tick" => "tick [TICKS]"
    "show" | "settle" => "{command} by itself"
    else => "a command"
  }
}

fn expected(what: Str, found: Str) -> ScriptError {
  ScriptError { message: "expected {what}, but found \"{found}\"" }
}

fn find_node(names: Names, name: Str) -> Node {
  names.get(name) else fail expected("a shelter or a reader", name)
}

fn find_shelter(names: Names, name: Str) -> Size {
  some(:shelter(shelter)) = names.get(name) else fail expected("a shelter", name)
  shelter
}

fn find_reader(names: Names, name: Str) -> Size {
  some(:reader(reader)) = names.get(name) else fail expected("a reader", name)
  reader
}

fn parse_route(names: Names, giver: Str, receiver: Str) -> Route {
  from = find_shelter(names, giver)
  to = find_shelter(names, receiver)
  if from == to {
    fail ScriptError { message: "a shift can't be from a shelter to itself" }
  }

  Route { from, to }
}

fn parse_beds(word: Str) -> Beds {
  if word.to_int() is some(number) and Beds.of(number) is some(beds) { return beds }
  fail expected("a number from 0 to 1,000,000", word)
}

fn parse_percent(word: Str) -> Percent {
  if word.to_int() is some(number) and Percent.of(number) is some(percent) { return percent }
  fail expected("a number from 0 to 100", word)
}

fn parse_delay(word: Str) -> Delay {
  if word.to_int() is some(number) and Delay.of(number) is some(delay) { return delay }
  fail expected("a number from 1 to 100", word)
}

fn parse_ticks(word: Str) -> Size {
  if word.to_int() is some(number) and Size.of(number) is some(ticks) { return ticks }
  fail expected("a number of ticks", word)
}
