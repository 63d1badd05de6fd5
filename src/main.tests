// These tests run the real main on a simulated machine. Those here are about the command itself,
// and transcripts/ has a file of whole runs for each subject.
import server/scenarios { CommandResult, run_command, write_file }

fn with_tool(scene: fn()) { scenarios.run(main, autostart: false, scene) }

// Runs the scenario that's in a transcript, and expects the transcript back. The command prints
// each action before its indented answer, but doesn't print the versions and their steps.
pub fn expect_transcript(transcript: Str) {
  var scenario = "", printed = "", is_declaring = false, has_ended = false
  for line in transcript.lines() {
    is_indented = line.starts_with(" ")
    if not is_indented { is_declaring = line.starts_with("version ") }
    if line.starts_with("The end:") { has_ended = true }
    if is_declaring or not (is_indented or has_ended) { scenario.add("{line}\n") }
    if not is_declaring { printed.add("{line}\n") }
  }

  with_tool(() => {
    expect run_command("", input: scenario) == CommandResult { stdout: printed }
  })
}

const two_versions = """
  version 1
    add tag
  version 2
    wrap tag
  node old v1
  node new v2
  """

fn output_of(actions: Str, arguments: Str = "") -> Text {
  run = run_command(arguments, input: "{two_versions}\n{actions}\n")
  expect run.exit_code == 0 and run.stderr == ""
  run.stdout
}

test "a run ends with every version's records, even if it left everything broken" with scenarios {
  with_tool(() => {
    output = output_of(
      "network loss 100\nnew: append mug tag gift\nold: set mug tag home\nnew: crash\nsettle\nshow"
    )
    expect output.contains("show\n  old (v1)\n    mug: tag = home\n  new (v2) is down\n")
    expect output.ends_with("""
      v1
        mug: tag = home
      v2
        mug: tag = [home, gift]
      Messages: 4 sent, 0 lost, 0 duplicated, 0 delays.
      All nodes agree, in every version.

      """)
  })
}

test "every record is printed whole, on a late node too, and again after a rollback"
    with scenarios {
  with_tool(() => {
    output = output_of("""
      version 3
        add color default white
      new: append pen tag office
      new: append pen tag sale
      node late v3
      late: set mug color navy
      settle
      show
      old: upgrade v3
      old: crash
      old: restart
      old: rollback v1
      show
      """)
    v1: List<Text> = ["mug: tag = (unset)", "pen: tag = office"]
    v2: List<Text> = ["mug: tag = []", "pen: tag = [office, sale]"]
    v3: List<Text> = [
      "mug: tag = [], color = navy",
      "pen: tag = [office, sale], color = white (default)",
    ]
    nodes = section("old (v1)", v1) + section("new (v2)", v2) + section("late (v3)", v3)
    expect output.count(section("show", nodes).join("\n")) == 2
    versions = section("v1", v1) + section("v2", v2) + section("v3", v3)
    expect output.contains("\n{versions.join("\n")}\nMessages:")
  })
}

fn section(heading: Str, lines: [Text]) -> List<Text> {
  var all: List<Text> = [heading]
  for line in lines { all.push("  {line}") }
  all
}

test "translations are explained on arrival, on a deploy and on request" with scenarios {
  with_tool(() => {
    expect output_of(
      "new: append mug tag gift\ntick\nnew: rollback v1\nold: upgrade v2\nold: explain mug"
    )
      .contains("""
        tick 1
          old (v1) gets 1 edit from new
            new@1 (v2) appends gift to mug.tag
              v2 -> v1: tag becomes a single value, which is the list's first entry
        new: rollback v1
          tag has 1 edit from v2
            v2 -> v1: tag becomes a single value, which is the list's first entry
        old: upgrade v2
        old: explain mug
          new@1 (v2) appends gift to mug.tag
            shown in tag
          mug: tag = [gift]
        """)
  })
}

test "a refused action says why, and the run goes on" with scenarios {
  with_tool(() => {
    expect output_of("old: append mug tag gift\nold: rollback v2\nshow").contains("""
      old: append mug tag gift
        refused: the field isn't a list in the node's version
      old: rollback v2
        refused: that version isn't older than the node's
      show
        old (v1)
          (no records)
      """)
  })
}

test "a random run repeats exactly when its actions are put in a scenario" with scenarios {
  with_tool(() => {
    output = output_of("", "--random 200 --seed 7")
    for word in [
      "upgrade", "rollback", "crash", "restart", "partition", "heal", "network", "append",
    ] {
      expect output.contains(word)
    }

    (story, _) = output.cut_text("The end")
    taken = story.lines().filter(line => not line.starts_with(" ") and not line.starts_with("node"))
    expect output_of(taken.join("\n"), "--seed 7") == output
    expect output_of("", "--random 200 --seed 8") != output
  })
}

test "input that can't be used runs nothing" with scenarios {
  with_tool(() => {
    expect run_command("missing")
      == CommandResult { exit_code: 2, stderr: "together: \"missing\": no such file or folder\n" }
    expect run_command("", input: "{two_versions}\nlost: crash")
      == CommandResult { exit_code: 1, stderr: "together: line 7: there's no node lost\n" }
    write_file("binary", [0xff])
    expect run_command("binary")
      == CommandResult { exit_code: 1, stderr: "together: the scenario isn't UTF-8\n" }
    expect run_command("", input: "") == CommandResult { stdout: "The scenario has no nodes.\n" }
  })
}

fn expect_run(scenario: Str, printed: Str) {
  with_tool(() => {
    expect run_command("", input: scenario) == CommandResult { stdout: "{printed}\n" }
  })
}

test "a mistake in a step that changes values runs nothing" with scenarios {
  with_tool(() => {
    for (input, reason) in [
      (
        "version 1\n  add price\nversion 2\n  scale price by 100 places 2 to 0\n  scale price by 0.0 places 0 to 0\nnode a v1\n",
        "a factor has to be a number above zero, not 0.0",
      ),
      (
        "version 1\n  add size\nversion 2\n  map size S to small\n  map size M to medium L to\nnode a v1\n",
        "each pair has to be OLD to NEW",
      ),
    ] {
      expect run_command("", input: input)
        == CommandResult { exit_code: 1, stderr: "together: line 5: {reason}\n" }
    }
  })
}

test "a deploy's counts leave out deletes and deleted records" with scenarios {
  scenario = """
    version 1
      add title
    version 2
      rename title to name
      add currency default USD
    node a v1
    a: set mug title Mug
    a: set pen title Pen
    a: delete mug
    a: upgrade v2
    show
    a: crash
    a: restart
    a: rollback v1
    show
    """
  expect_run(scenario, """
    node a v1
    a: set mug title Mug
      saved as a@1
    a: set pen title Pen
      saved as a@2
    a: delete mug
      saved as a@3
    a: upgrade v2
      title has 2 edits from v1
        v1 -> v2: title is renamed to name
      currency has no edits in 1 record, and shows its default USD there
    show
      a (v2)
        pen: name = Pen, currency = USD (default)
    a: crash
    a: restart
      read 3 edits from its disk
    a: rollback v1
    show
      a (v1)
        pen: title = Pen
    The end: every node is running, and the network is repaired.
    v1
      pen: title = Pen
    v2
      pen: name = Pen, currency = USD (default)
    Messages: 0 sent, 0 lost, 0 duplicated, 0 delays.
    All nodes agree, in every version.
    """)
}

test "a delete with a second word runs nothing" with scenarios {
  with_tool(() => {
    expect run_command("", input: "version 1\n  add title\nnode a v1\na: delete mug title\n")
      == CommandResult {
        exit_code: 1,
        stderr: "together: line 4: this isn't an action of a node; --help lists them\n",
      }
  })
}

test "the counts of messages have their digits grouped" with scenarios {
  scenario = """
    version 1
      add title
    node a v1
    node b v1
    node c v1
    network duplicate 100
    tick 500
    network duplicate 0
    partition a
    tick 500
    """
  expect_run(scenario, """
    node a v1
    node b v1
    node c v1
    network loss 0 duplicate 100 delay 0
    tick 500
    network loss 0 duplicate 0 delay 0
    partition a
    tick 500
    The end: every node is running, and the network is repaired.
    v1
      (no records)
    Messages: 6,000 sent, 2,000 lost, 3,000 duplicated, 0 delays.
    All nodes agree, in every version.
    """)
}
