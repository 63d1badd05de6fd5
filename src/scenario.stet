// Reads a scenario: the versions that it declares, and what happens to its nodes.
import shlex
import ./actions { Action, NodeAction }
import ./conversions { Mapping, Pair, Places }
import ./display { quoted }
import ./network { Faults, Percent }
import ./numbers { Factor }
import ./requests { Operation, Position, Request }
import ./schema { InvalidStep, Schema, Step, Version }

// Its actions only name versions that it declares, and nodes that have joined by then.
pub type Scenario {
  pub readonly schema: Schema,
  pub readonly actions: List<Action> = [],
  nodes: Set<Text> = Set(),
  // The first action after a version closes it, since a node may run it.
  is_declaring: Bool = false,
}

pub data InvalidLine { number: Int, reason: Text }

type Mistake { reason: Text }

pub fn parse(text: Str) -> Scenario {
  var scenario = Scenario { schema: Schema.new() }
  for index, line in text.lines() {
    scenario.add_line(line) catch mistake {
      fail InvalidLine { number: index + 1, reason: mistake.reason }
    }
  }

  scenario
}

fn Mistake.new(reason: Str) -> Mistake { Mistake { reason } }

fn Scenario.add_line(edit self, line: Str) {
  words =
    shlex.split(line, skip_comments: true) else fail Mistake("a quote or an escape is incomplete")
  if words.is_empty() { return }

  if words is ["version", number] {
    next = @schema.version_count() + 1
    if number.to_int() != next { fail Mistake("the next version has to be {next}") }
    @schema.start_version()
    @is_declaring = true
  } else if parse_step(words) is some(step) {
    if not @is_declaring { fail Mistake(step_problem(:no_version)) }
    @schema.declare(step) catch invalid { fail Mistake(step_problem(invalid)) }
  } else {
    action = @parse_action(words)
    if action is :join(name, _) { @nodes.add(name) }
    @actions.push(action)
    @is_declaring = false
  }
}

fn parse_step(words: [Text]) -> Step? {
  match words {
    ["add", name] => :add(name, none)
    ["add", name, "default", value] => :add(name, value)
    ["default", name, value] => :set_default(name, value)
    ["rename", from, "to", to] => :rename(from, to)
    ["wrap", name] => :wrap(name)
    ["unwrap", name] => :unwrap(name)
    ["remove", name] => :remove(name)
    ["map", name, ..] => :convert(name, :map(Frozen.of(Mapping(parse_pairs(words[2..])))))
    ["scale", name, "by", factor, "places", older, "to", newer] =>
      :convert(name, :scale(parse_factor(factor), parse_places(older), parse_places(newer)))
    else => none
  }
}

fn parse_pairs(words: [Text]) -> List<Pair> {
  if words.is_empty() { fail Mistake("a map needs a pair, as in OLD to NEW") }
  var pairs = List<Pair>()
  for pair in words.chunks(3) {
    [older, "to", newer] = pair else fail Mistake("each pair has to be OLD to NEW")
    pairs.push(Pair { older, newer })
  }

  pairs
}

fn parse_factor(word: Str) -> Factor {
  if numbers.parse(word) is some(number) and Factor.of(number) is some(factor) { return factor }
  fail Mistake("a factor has to be a number above zero, not {quoted(word)}")
}

fn parse_places(word: Str) -> Places {
  Places.of(parse_number(word)) else fail Mistake("places are from 0 to 18")
}

fn step_problem(invalid: InvalidStep) -> Text {
  match invalid {
    :no_version => "a step has to follow a version line, or another step"
    :no_such_field(name) => "there's no field {quoted(name)}"
    :name_taken(name) => "there's already a field {quoted(name)}"
    :already_a_list(name) => "{quoted(name)} is already a list"
    :not_a_list(name) => "{quoted(name)} isn't a list"
  }
}

fn Scenario.parse_action(self, words: [Text]) -> Action {
  if words[0].strip_suffix(":") is some(name) {
    return :at(@known_node(name), @parse_node_action(words[1..]))
  }

  match words {
    ["node", name, _] if @nodes.has(name) => fail Mistake("there's already a node {quoted(name)}")
    ["node", name, version] => :join(name, @known_version(version))
    ["network", ..] => :network(parse_faults(words[1..]))
    ["partition", _, ..] => :partition(words[1..].map(name => @known_node(name)))
    ["heal"] => :heal
    ["tick"] => :tick(1)
    ["tick", count] =>
      :tick(Size.of(parse_number(count)) else fail Mistake("{count} isn't a count of ticks"))
    ["settle"] => :settle
    ["show"] => :show
    else => fail Mistake("this isn't a step or an action; --help lists them")
  }
}

fn Scenario.parse_node_action(self, words: [Text]) -> NodeAction {
  match words {
    ["set", record, field, value] => submit(record, field, :set(value))
    ["clear", record, field] => submit(record, field, :clear)
    ["append", record, field, value] => submit(record, field, :append(value))
    ["replace", record, field, at, value] =>
      submit(record, field, :replace(parse_position(at), value))
    ["remove", record, field, at] => submit(record, field, :remove(parse_position(at)))
    ["delete", record] => :delete(record, @schema.version_count())
    ["upgrade", version] => :upgrade(@known_version(version))
    ["rollback", version] => :roll_back(@known_version(version))
    ["crash"] => :crash
    ["restart"] => :restart
    ["explain", record] => :explain(record)
    else => fail Mistake("this isn't an action of a node; --help lists them")
  }
}

fn submit(record: Str, field: Str, operation: Operation) -> NodeAction {
  :submit(Request { record, field, operation })
}

fn Scenario.known_node(self, name: Str) -> Text {
  if not @nodes.has(name) { fail Mistake("there's no node {quoted(name)}") }
  name
}

fn Scenario.known_version(self, word: Str) -> Version {
  number = word.strip_prefix("v")?.to_int()
    else fail Mistake("expected a version such as v1, not {quoted(word)}")
  if number < 1 or number > @schema.version_count() { fail Mistake("{word} hasn't been declared") }
  number
}

fn parse_faults(words: [Text]) -> Faults {
  var faults = Faults {}
  for setting in words.chunks(2) {
    match setting {
      ["loss", percent] => faults.loss = parse_percent(percent)
      ["duplicate", percent] => faults.duplicate = parse_percent(percent)
      ["delay", percent] => faults.delay = parse_percent(percent)
      else => fail Mistake("expected loss, duplicate or delay, and then a percentage")
    }
  }

  faults
}

fn parse_percent(word: Str) -> Percent {
  Percent.of(parse_number(word)) else fail Mistake("a percentage is from 0 to 100")
}

fn parse_position(word: Str) -> Position {
  Position.of(parse_number(word)) else fail Mistake("a list's entries are counted from 1")
}

fn parse_number(word: Str) -> Int {
  word.to_int() else fail Mistake("expected a number, not {quoted(word)}")
}
