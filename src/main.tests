// These tests run the real main on a simulated machine. Those here are about the command itself,
// and transcripts/ has a file of whole runs for each subject.
import server/scenarios { CommandResult, run_command, write_file }

fn with_tool(scene: fn()) { scenarios.run(main, autostart: false, scene) }

// Runs the scenario that's in a transcript, and expects the transcript back. The command prints
// each action before its indented answer, but doesn't print the versions and their steps.
pub fn expect_transcript(transcript: Str) {
  var scenario = "", printed = "", is_declaring = false, has_ended = false
  for line in transcript.lines() {
    is_indented = line.starts_with(" ")
    if not is_indented { is_declaring = line.starts_with("version ") }
    if line.starts_with("The end:") { has_ended = true }
    if is_declaring or not (is_indented or has_ended) { scenario.add("{line}\n") }
    if not is_declaring { printed.add("{line}\n") }
  }

  with_tool(() => {
    expect run_command("", input: scenario) == CommandResult { stdout: printed }
  })
}

const two_versions = """
  version 1
    add tag
  version 2
    wrap tag
  node old v1
  node new v2
  """

fn output_of(actions: Str, arguments: Str = "") -> Text {
  run = run_command(arguments, input: "{two_versions}\n{actions}\n")
  expect run.exit_code == 0 and run.stderr == ""
  run.stdout
}

test "a run ends with every version's records, even if it left everything broken" with scenarios {
  with_tool(() => {
    output = output_of(
      "network loss 100\nnew: append mug tag gift\nold: set mug tag home\nnew: crash\nsettle\nshow"
    )
    expect output.contains("show\n  old (v1)\n    mug: tag = home\n  new (v2) is down\n")
    expect output.ends_with("""
      v1
        mug: tag = home
      v2
        mug: tag = [home, gift]
      Messages: 4 sent, 0 lost, 0 duplicated, 0 delays.
      All nodes agree, in every version.

      """)
  })
}

test "every record is printed whole, on a late node too, and again after a rollback"
    with scenarios {
  with_tool(() => {
    output = output_of("""
      version 3
        add color default white
      new: append pen tag office
      new: append pen tag sale
      node late v3
      late: set mug color navy
      settle
      show
      old: upgrade v3
      old: crash
      old: restart
      old: rollback v1
      show
      """)
    v1: List<Text> = ["mug: tag = (unset)", "pen: tag = office"]
    v2: List<Text> = ["mug: tag = []", "pen: tag = [office, sale]"]
    v3: List<Text> = [
      "mug: tag = [], color = navy",
      "pen: tag = [office, sale], color = white (default)",
    ]
    nodes = section("old (v1)", v1) + section("new (v2)", v2) + section("late (v3)", v3)
    expect output.count(section("show", nodes).join("\n")) == 2
    versions = section("v1", v1) + section("v2", v2) + section("v3", v3)
    expect output.contains("\n{versions.join("\n")}\nMessages:")
  })
}

fn section(heading: Str, lines: [Text]) -> List<Text> {
  var all: List<Text> = [heading]
  for line in lines { all.push("  {line}") }
  all
}

test "a random run repeats exactly when its actions are put in a scenario" with scenarios {
  with_tool(() => {
    output = output_of("", "--random 200 --seed 7")
    for word in [
      "upgrade", "rollback", "crash", "restart", "partition", "heal", "network", "append",
    ] {
      expect output.contains(word)
    }

    (story, _) = output.cut_text("The end")
    taken = story.lines().filter(line => not line.starts_with(" ") and not line.starts_with("node"))
    expect output_of(taken.join("\n"), "--seed 7") == output
    expect output_of("", "--random 200 --seed 8") != output
  })
}

test "input that can't be used runs nothing" with scenarios {
  with_tool(() => {
    expect run_command("missing")
      == CommandResult { exit_code: 2, stderr: "together: \"missing\": no such file or folder\n" }
    expect run_command("", input: "{two_versions}\nlost: crash")
      == CommandResult { exit_code: 1, stderr: "together: line 7: there's no node lost\n" }
    write_file("binary", [0xff])
    expect run_command("binary")
      == CommandResult { exit_code: 1, stderr: "together: the scenario isn't UTF-8\n" }
    expect run_command("", input: "") == CommandResult { stdout: "The scenario has no nodes.\n" }
  })
}

test "a mistake on any line runs nothing" with scenarios {
  (input, reason) = each(
    (
      "version 1\n  add price\nversion 2\n  scale price by 100 places 2 to 0\n  scale price by 0.0 places 0 to 0\nnode a v1\n",
      "line 5: a factor has to be a number above zero, not 0.0",
    ),
    (
      "version 1\n  add size\nversion 2\n  map size S to small\n  map size M to medium L to\nnode a v1\n",
      "line 5: each pair has to be OLD to NEW",
    ),
    (
      "version 1\n  add title\nnode a v1\na: delete mug title\n",
      "line 4: this isn't an action of a node; --help lists them",
    ),
    (
      "version 1\n  add title\nnode a v1\na: set mug title Mug\n  add stock\n",
      "line 5: a step has to follow a version line, or another step",
    ),
  )
  with_tool(() => {
    expect run_command("", input: input)
      == CommandResult { exit_code: 1, stderr: "together: {reason}\n" }
  })
}

test "the counts of messages have their digits grouped" with scenarios {
  expect_transcript("""
    version 1
      add title
    node a v1
    node b v1
    node c v1
    network loss 0 duplicate 100 delay 0
    tick 500
    network loss 0 duplicate 0 delay 0
    partition a
    tick 500
    The end: every node is running, and the network is repaired.
    v1
      (no records)
    Messages: 6,000 sent, 2,000 lost, 3,000 duplicated, 0 delays.
    All nodes agree, in every version.
    """)
}

test "names and values are printed with just the quotes that they need" with scenarios {
  scenario = """
    version 1
    version 2
      add 'long title' default ''  # A comment.
      add note
    node 'far west' v2
    'far west': set "blue mug" note '#1'
    'far west': set pen 'long title' $'two\\nlines'
    """
  printed = """
    node 'far west' v2
    'far west': set 'blue mug' note '#1'
      saved as 'far west'@1
    'far west': set pen 'long title' $'two\\x0alines'
      saved as 'far west'@2
    The end: every node is running, and the network is repaired.
    v1
      'blue mug': (no fields)
      pen: (no fields)
    v2
      'blue mug': 'long title' = '' (default), note = '#1'
      pen: 'long title' = $'two\\x0alines', note = (unset)
    Messages: 0 sent, 0 lost, 0 duplicated, 0 delays.
    All nodes agree, in every version.

    """
  with_tool(() => {
    expect run_command("", input: scenario) == CommandResult { stdout: printed }
  })
}

test "a short random run is printed whole" with scenarios {
  scenario = """
    version 1
      add tag
    version 2
      wrap tag
      add currency default USD
    node old v1
    node new v2
    """
  printed = """
    node old v1
    node new v2
    tick 1
    new: set item-1 currency value-1
      saved as new@1
    new: rollback v1
      currency has 1 edit from v2
        v2 -> v1: currency hasn't been added yet
    new: set item-1 tag value-2
      saved as new@2
    new: set item-1 tag value-3
      saved as new@3
    old: set item-4 tag value-4
      saved as old@1
    tick 1
      new (v1) gets 1 edit from old
        old@1 (v1) writes value-4 to item-4.tag
      old (v1) gets 3 edits from new
        new@1 (v2) writes value-1 to item-1.currency
          v2 -> v1: currency hasn't been added yet
        new@2 (v1) writes value-2 to item-1.tag
        new@3 (v1) writes value-3 to item-1.tag, in place of new@2
    new: set item-1 tag value-5
      saved as new@4
    tick 1
      old (v1) gets 1 edit from new
        new@4 (v1) writes value-5 to item-1.tag, in place of new@3
    new: set item-1 tag value-6
      saved as new@5
    old: set item-1 tag value-7
      saved as old@5
    old: set item-4 tag value-8
      saved as old@6
    old: set item-1 tag value-9
      saved as old@7
    new: set item-1 tag value-10
      saved as new@6
    The end: every node is running, and the network is repaired.
      old (v1) gets 2 edits from new
        new@5 (v1) writes value-6 to item-1.tag, in place of new@4
        new@6 (v1) writes value-10 to item-1.tag, in place of new@5
      new (v1) gets 3 edits from old
        old@5 (v1) writes value-7 to item-1.tag, in place of new@4
        old@6 (v1) writes value-8 to item-4.tag, in place of old@1
        old@7 (v1) writes value-9 to item-1.tag, in place of old@5
    v1
      item-1: tag = value-9 | value-10
      item-4: tag = value-8
    v2
      item-1: tag = [value-9 | value-10], currency = value-1
      item-4: tag = [value-8], currency = USD (default)
    Messages: 13 sent, 0 lost, 0 duplicated, 0 delays.
    All nodes agree, in every version.

    """
  with_tool(() => {
    write_file("shop.txt", scenario)
    expect run_command("shop.txt --random 14 --seed 7") == CommandResult { stdout: printed }
  })
}
