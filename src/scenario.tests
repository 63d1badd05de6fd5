import ./samples { mapping, scaling, schema_of, shop }

const versions = """
  version 1
    add title
    add tag  # A comment can follow a line.
    add stock

  version 2
    rename title to name
    add currency default USD
  version 3
    wrap tag
    rename tag to tags
    default stock 0
  version 4
    remove stock
    wrap currency
  version 5
    add stock default unknown
    unwrap tags
    add title
  """

test "reads every kind of step" { expect parse(versions).schema == shop() }

test "reads the steps that change values" {
  text = "version 1\nadd a\nmap a to to to 'x y' to ''\nscale a by 0.25 places 18 to 0"
  expect parse(text).schema == schema_of([
    [
      :add("a", none),
      :convert("a", mapping([("to", "to"), ("x y", "")])),
      :convert("a", scaling("0.25", 18, 0)),
    ],
  ])
}

test "each action prints as the line that it was read from" {
  lines = """
    node east v1
    node 'far west' v3
    east: set mug title 'Blue mug'
    east: set mug title $'two\\x0alines \\x1b'
    east: clear mug title
    'far west': append mug tags ''
    'far west': replace mug tags 2 '#1'
    'far west': remove mug tags 1
    east: delete 'blue mug'
    east: upgrade v2
    east: rollback v1
    east: crash
    east: restart
    east: explain mug
    network loss 100 duplicate 0 delay 30
    partition east 'far west'
    heal
    tick 3
    settle
    show
    """
  expect parse("{versions}\n{lines}").actions.map(action => action.line()).join("\n") == lines
}

test "a tick is one unless it has a count, and a fault that's left out is 0" {
  expect parse("tick\nnetwork duplicate 100\nnetwork duplicate 0").actions
      .map(action => action.line())
    == ["tick 1", "network loss 0 duplicate 100 delay 0", "network loss 0 duplicate 0 delay 0"]
}

// Returns what's wrong with a line that follows a small, valid scenario.
fn problem(line: Str) -> Text {
  _ = parse("version 1\nnode east v1\nversion 2\nadd tag\n{line}") catch invalid {
    return "{invalid.number}: {invalid.reason}"
  }

  "nothing"
}

test problem {
  "version 4"               => "5: the next version has to be 3"
  "add tag"                 => "5: there's already a field tag"
  "remove tags"             => "5: there's no field tags"
  "unwrap tag"              => "5: tag isn't a list"
  "wrap tag\nwrap tag"      => "6: tag is already a list"
  "show\nadd name"          => "6: a step has to follow a version line, or another step"
  "node east v2"            => "5: there's already a node east"
  "node west v3"            => "5: v3 hasn't been declared"
  "east: rollback v0"       => "5: v0 hasn't been declared"
  "east: upgrade 2"         => "5: expected a version such as v1, not 2"
  "west: crash"             => "5: there's no node west"
  "partition east west"     => "5: there's no node west"
  "east: set mug tag 'open" => "5: a quote or an escape is incomplete"
  "east: remove mug tag 0"  => "5: a list's entries are counted from 1"
  "network loss 101"        => "5: a percentage is from 0 to 100"
  "network loss"            => "5: expected loss, duplicate or delay, and then a percentage"
  "tick -1"                 => "5: -1 isn't a count of ticks"
  "tick tock"               => "5: expected a number, not tock"
  "east:"                   => "5: this isn't an action of a node; --help lists them"
  "east: delete"            => "5: this isn't an action of a node; --help lists them"
  "east: delete mug tag"    => "5: this isn't an action of a node; --help lists them"
  "rename tag tags"         => "5: this isn't a step or an action; --help lists them"
}

test "a step that changes values has to be whole, and to name a field" {
  (line, reason) = each(
    ("map size S to small", "there's no field size"),
    ("map tag", "a map needs a pair, as in OLD to NEW"),
    ("map tag M to medium L to", "each pair has to be OLD to NEW"),
    ("map tag M as medium", "each pair has to be OLD to NEW"),
    ("scale size by 2 places 0 to 0", "there's no field size"),
    ("scale tag by 0.0 places 0 to 0", "a factor has to be a number above zero, not 0.0"),
    ("scale tag by -2 places 0 to 0", "a factor has to be a number above zero, not -2"),
    ("scale tag by 1e3 places 0 to 0", "a factor has to be a number above zero, not 1e3"),
    ("scale tag by 2 places -1 to 0", "places are from 0 to 18"),
    ("scale tag by 2 places 0 to 19", "places are from 0 to 18"),
    ("scale tag by 2 places 1.5 to 0", "expected a number, not 1.5"),
    ("scale tag by 2", "this isn't a step or an action; --help lists them"),
  )
  expect problem(line) == "5: {reason}"
}
