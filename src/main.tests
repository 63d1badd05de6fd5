// These tests run the real main on a simulated machine. Those here are about the command itself,
// and transcripts/ has a file of whole runs for each subject.
import server/scenarios { CommandResult, run_command, write_file }

fn with_tool(scene: fn()) { scenarios.run(main, autostart: false, scene) }

// Runs the scenario that's in a transcript, and expects the transcript back. The command prints
// each action before its indented answer, but doesn't print the versions and their steps.
pub fn expect_transcript(transcript: Str) {
  var scenario = "", printed = "", is_declaring = false, has_ended = false
  for line in transcript.lines() {
    is_indented = line.starts_with(" ")
    if not is_indented { is_declaring = line.starts_with("version ") }
    if line.starts_with("The end:") { has_ended = true }
    if is_declaring or not (is_indented or has_ended) { scenario.add("{line}\n") }
    if not is_declaring { printed.add("{line}\n") }
  }

  with_tool(() => {
    expect run_command("", input: scenario) == CommandResult { stdout: printed }
  })
}

const two_versions = """
  version 1
    add tag
  version 2
    wrap tag
  node old v1
  node new v2
  """

fn output_of(actions: Str, arguments: Str = "") -> Text {
  run = run_command(arguments, input: "{two_versions}\n{actions}\n")
  expect run.exit_code == 0 and run.stderr == ""
  run.stdout
}

test "a run ends with every version's records, even if it left everything broken" with scenarios {
  with_tool(() => {
    output = output_of(
      "network loss 100\nnew: append mug tag gift\nold: set mug tag home\nnew: crash\nsettle\nshow"
    )
    expect output.contains("show\n  old (v1)\n    mug: tag = home\n  new (v2) is down\n")
    expect output.ends_with("""
      v1
        mug: tag = home
      v2
        mug: tag = [home, gift]
      Messages: 4 sent, 0 lost, 0 duplicated, 0 delays.
      All nodes agree, in every version.

      """)
  })
}

test "every record is printed whole, on a late node too, and again after a rollback"
    with scenarios {
  with_tool(() => {
    output = output_of("""
      version 3
        add color default white
      new: append pen tag office
      new: append pen tag sale
      node late v3
      late: set mug color navy
      settle
      show
      old: upgrade v3
      old: crash
      old: restart
      old: rollback v1
      show
      """)
    v1: List<Text> = ["mug: tag = (unset)", "pen: tag = office"]
    v2: List<Text> = ["mug: tag = []", "pen: tag = [office, sale]"]
    v3: List<Text> = [
      "mug: tag = [], color = navy",
      "pen: tag = [office, sale], color = white (default)",
    ]
    nodes = section("old (v1)", v1) + section("new (v2)", v2) + section("late (v3)", v3)
    expect output.count(section("show", nodes).join("\n")) == 2
    versions = section("v1", v1) + section("v2", v2) + section("v3", v3)
    expect output.contains("\n{versions.join("\n")}\nMessages:")
  })
}

fn section(heading: Str, lines: [Text]) -> List<Text> {
  var all: List<Text> = [heading]
  for line in lines { all.push("  {line}") }
  all
}

test "translations are explained on arrival, on a deploy and on request" with scenarios {
  with_tool(() => {
    expect output_of(
      "new: append mug tag gift\ntick\nnew: rollback v1\nold: upgrade v2\nold: explain mug"
    )
      .contains("""
        tick 1
          old (v1) gets 1 edit from new
            new@1 (v2) appends gift to mug.tag
              v2 -> v1: tag becomes a single value, which is the list's first entry
        new: rollback v1
          tag has 1 edit from v2
            v2 -> v1: tag becomes a single value, which is the list's first entry
        old: upgrade v2
        old: explain mug
          new@1 (v2) appends gift to mug.tag
            shown in tag
          mug: tag = [gift]
        """)
  })
}

test "a refused action says why, and the run goes on" with scenarios {
  with_tool(() => {
    expect output_of("old: append mug tag gift\nold: rollback v2\nshow").contains("""
      old: append mug tag gift
        refused: the field isn't a list in the node's version
      old: rollback v2
        refused: that version isn't older than the node's
      show
        old (v1)
          (no records)
      """)
  })
}

test "a random run repeats exactly when its actions are put in a scenario" with scenarios {
  with_tool(() => {
    output = output_of("", "--random 200 --seed 7")
    for word in [
      "upgrade", "rollback", "crash", "restart", "partition", "heal", "network", "append",
    ] {
      expect output.contains(word)
    }

    (story, _) = output.cut_text("The end")
    taken = story.lines().filter(line => not line.starts_with(" ") and not line.starts_with("node"))
    expect output_of(taken.join("\n"), "--seed 7") == output
    expect output_of("", "--random 200 --seed 8") != output
  })
}

test "input that can't be used runs nothing" with scenarios {
  with_tool(() => {
    expect run_command("missing")
      == CommandResult { exit_code: 2, stderr: "together: \"missing\": no such file or folder\n" }
    expect run_command("", input: "{two_versions}\nlost: crash")
      == CommandResult { exit_code: 1, stderr: "together: line 7: there's no node lost\n" }
    write_file("binary", [0xff])
    expect run_command("binary")
      == CommandResult { exit_code: 1, stderr: "together: the scenario isn't UTF-8\n" }
    expect run_command("", input: "") == CommandResult { stdout: "The scenario has no nodes.\n" }
  })
}

fn expect_run(scenario: Str, printed: Str) {
  with_tool(() => {
    expect run_command("", input: scenario) == CommandResult { stdout: "{printed}\n" }
  })
}

test "a mistake in a step that changes values runs nothing" with scenarios {
  with_tool(() => {
    for (input, reason) in [
      (
        "version 1\n  add price\nversion 2\n  scale price by 100 places 2 to 0\n  scale price by 0.0 places 0 to 0\nnode a v1\n",
        "a factor has to be a number above zero, not 0.0",
      ),
      (
        "version 1\n  add size\nversion 2\n  map size S to small\n  map size M to medium L to\nnode a v1\n",
        "each pair has to be OLD to NEW",
      ),
    ] {
      expect run_command("", input: input)
        == CommandResult { exit_code: 1, stderr: "together: line 5: {reason}\n" }
    }
  })
}

test "a deleted record isn't listed, and the others are" with scenarios {
  scenario = """
    version 1
      add title
      add stock default 0
    node a v1
    a: set mug title Mug
    a: set mug stock 4
    a: set pen title Pen
    a: delete mug
    show
    """
  expect_run(scenario, """
    node a v1
    a: set mug title Mug
      saved as a@1
    a: set mug stock 4
      saved as a@2
    a: set pen title Pen
      saved as a@3
    a: delete mug
      saved as a@4
    show
      a (v1)
        pen: title = Pen, stock = 0 (default)
    The end: every node is running, and the network is repaired.
    v1
      pen: title = Pen, stock = 0 (default)
    Messages: 0 sent, 0 lost, 0 duplicated, 0 delays.
    All nodes agree, in every version.
    """)
}

test "an old node's delete reaches every version" with scenarios {
  scenario = """
    version 1
      add title
    version 2
      rename title to name
      add currency default USD
    node old v1
    node new v2
    new: set 'blue mug' name Mug
    settle
    old: delete 'blue mug'
    show
    settle
    show
    """
  expect_run(scenario, """
    node old v1
    node new v2
    new: set 'blue mug' name Mug
      saved as new@1
    settle
      old (v1) gets 1 edit from new
        new@1 (v2) writes Mug to 'blue mug'.name
          v2 -> v1: name is renamed to title
    old: delete 'blue mug'
      saved as old@2
    show
      old (v1)
        (no records)
      new (v2)
        'blue mug': name = Mug, currency = USD (default)
    settle
      new (v2) gets 1 edit from old
        old@2 (v1) deletes 'blue mug'
    show
      old (v1)
        (no records)
      new (v2)
        (no records)
    The end: every node is running, and the network is repaired.
    v1
      (no records)
    v2
      (no records)
    Messages: 6 sent, 0 lost, 0 duplicated, 0 delays.
    All nodes agree, in every version.
    """)
}

test "a delete erases conflicting values and whole lists, and is explained" with scenarios {
  scenario = """
    version 1
      add price
      add tag
    version 2
      scale price by 100 places 2 to 0
      wrap tag
      add currency default USD
    node old v1
    node new v2
    old: set mug price 12.50
    new: set mug price 1300
    new: append mug tag home
    new: append mug tag gift
    settle
    new: delete mug
    new: explain mug
    """
  expect_run(scenario, """
    node old v1
    node new v2
    old: set mug price 12.50
      saved as old@1
    new: set mug price 1300
      saved as new@1
    new: append mug tag home
      saved as new@2
    new: append mug tag gift
      saved as new@3
    settle
      new (v2) gets 1 edit from old
        old@1 (v1) writes 12.50 to mug.price
          v1 -> v2: price has its values scaled
          12.50 from v1 reads as 1250
      old (v1) gets 3 edits from new
        new@1 (v2) writes 1300 to mug.price
          v2 -> v1: price has its values scaled
          1300 from v2 reads as 13.00
        new@2 (v2) appends home to mug.tag
          v2 -> v1: tag becomes a single value, which is the list's first entry
        new@3 (v2) appends gift to mug.tag
          v2 -> v1: tag becomes a single value, which is the list's first entry
    new: delete mug
      saved as new@4
    new: explain mug
      new@1 (v2) writes 1300 to mug.price
        erased by new@4
      old@1 (v1) writes 12.50 to mug.price
        v1 -> v2: price has its values scaled
        12.50 from v1 reads as 1250
        erased by new@4
      new@2 (v2) appends home to mug.tag
        erased by new@4
      new@3 (v2) appends gift to mug.tag
        erased by new@4
      new@4 (v2) deletes mug
      mug is deleted
    The end: every node is running, and the network is repaired.
      old (v1) gets 1 edit from new
        new@4 (v2) deletes mug
    v1
      (no records)
    v2
      (no records)
    Messages: 7 sent, 0 lost, 0 duplicated, 0 delays.
    All nodes agree, in every version.
    """)
}

test "only a running node that lists a record can delete it" with scenarios {
  scenario = """
    version 1
      add title
    node a v1
    a: delete mug
    a: clear mug title
    show
    a: crash
    a: delete mug
    a: restart
    a: delete mug
    a: delete mug
    """
  expect_run(scenario, """
    node a v1
    a: delete mug
      refused: the node shows no such record
    a: clear mug title
      saved as a@1
    show
      a (v1)
        mug: title = (unset)
    a: crash
    a: delete mug
      refused: the node is down
    a: restart
      read 1 edit from its disk
    a: delete mug
      saved as a@2
    a: delete mug
      refused: the node shows no such record
    The end: every node is running, and the network is repaired.
    v1
      (no records)
    Messages: 0 sent, 0 lost, 0 duplicated, 0 delays.
    All nodes agree, in every version.
    """)
}

test "a deleted record is listed again while it has a written value" with scenarios {
  scenario = """
    version 1
      add title
      add stock default 0
      add currency default USD
    node a v1
    a: set mug title Mug
    a: set mug stock 4
    a: delete mug
    a: set mug title Cup
    a: explain mug
    show
    a: clear mug title
    """
  expect_run(scenario, """
    node a v1
    a: set mug title Mug
      saved as a@1
    a: set mug stock 4
      saved as a@2
    a: delete mug
      saved as a@3
    a: set mug title Cup
      saved as a@4
    a: explain mug
      a@1 (v1) writes Mug to mug.title
        erased by a@3
      a@2 (v1) writes 4 to mug.stock
        erased by a@3
      a@3 (v1) deletes mug
      a@4 (v1) writes Cup to mug.title
        shown in title
      currency has no edits in 1 record, and shows its default USD there
      mug: title = Cup, stock = (unset), currency = USD (default)
    show
      a (v1)
        mug: title = Cup, stock = (unset), currency = USD (default)
    a: clear mug title
      saved as a@5
    The end: every node is running, and the network is repaired.
    v1
      (no records)
    Messages: 0 sent, 0 lost, 0 duplicated, 0 delays.
    All nodes agree, in every version.
    """)
}

test "a deploy's counts leave out deletes and deleted records" with scenarios {
  scenario = """
    version 1
      add title
    version 2
      rename title to name
      add currency default USD
    node a v1
    a: set mug title Mug
    a: set pen title Pen
    a: delete mug
    a: upgrade v2
    show
    a: crash
    a: restart
    a: rollback v1
    show
    """
  expect_run(scenario, """
    node a v1
    a: set mug title Mug
      saved as a@1
    a: set pen title Pen
      saved as a@2
    a: delete mug
      saved as a@3
    a: upgrade v2
      title has 2 edits from v1
        v1 -> v2: title is renamed to name
      currency has no edits in 1 record, and shows its default USD there
    show
      a (v2)
        pen: name = Pen, currency = USD (default)
    a: crash
    a: restart
      read 3 edits from its disk
    a: rollback v1
    show
      a (v1)
        pen: title = Pen
    The end: every node is running, and the network is repaired.
    v1
      pen: title = Pen
    v2
      pen: name = Pen, currency = USD (default)
    Messages: 0 sent, 0 lost, 0 duplicated, 0 delays.
    All nodes agree, in every version.
    """)
}

test "two nodes delete at once, and a third gets the delete again after a crash" with scenarios {
  scenario = """
    version 1
      add title
    node a v1
    node b v1
    node c v1
    a: set mug title Mug
    a: set pen title Pen
    settle
    partition a
    a: delete mug
    b: delete mug
    tick
    c: crash
    c: restart
    show
    """
  expect_run(scenario, """
    node a v1
    node b v1
    node c v1
    a: set mug title Mug
      saved as a@1
    a: set pen title Pen
      saved as a@2
    settle
      c (v1) gets 2 edits from a
        a@1 (v1) writes Mug to mug.title
        a@2 (v1) writes Pen to pen.title
      b (v1) gets 2 edits from a
        a@1 (v1) writes Mug to mug.title
        a@2 (v1) writes Pen to pen.title
    partition a
    a: delete mug
      saved as a@3
    b: delete mug
      saved as b@3
    tick 1
      c (v1) gets 1 edit from b
        b@3 (v1) deletes mug
    c: crash
      lost 1 edit that it had received and not yet saved
    c: restart
      read 2 edits from its disk
    show
      a (v1)
        pen: title = Pen
      b (v1)
        pen: title = Pen
      c (v1)
        mug: title = Mug
        pen: title = Pen
    The end: every node is running, and the network is repaired.
      a (v1) gets 1 edit from b
        b@3 (v1) deletes mug
      b (v1) gets 1 edit from a
        a@3 (v1) deletes mug
      c (v1) gets 1 edit from b
        b@3 (v1) deletes mug
      c (v1) gets 1 edit from a
        a@3 (v1) deletes mug
    v1
      pen: title = Pen
    Messages: 25 sent, 4 lost, 0 duplicated, 0 delays.
    All nodes agree, in every version.
    """)
}

test "a delete with a second word runs nothing" with scenarios {
  with_tool(() => {
    expect run_command("", input: "version 1\n  add title\nnode a v1\na: delete mug title\n")
      == CommandResult {
        exit_code: 1,
        stderr: "together: line 4: this isn't an action of a node; --help lists them\n",
      }
  })
}

test "a record stays listed in every version if its delete couldn't see all of it" with scenarios {
  with_tool(() => {
    output = output_of("""
      version 3
        add colour
      new: upgrade v3
      new: append mug tag home
      new: set mug colour navy
      settle
      old: delete mug
      old: explain mug
      """)
    expect output.contains("""
          erased by old@3
        new@2 (v3) writes navy to mug.colour
          v3 -> v2: colour hasn't been added yet
          kept, but hidden in this version
        old@3 (v1) deletes mug
        mug: tag = (unset)
      The end
      """)
    expect output.contains(
      "v1\n  mug: tag = (unset)\nv2\n  mug: tag = []\nv3\n  mug: tag = [], colour = navy\n"
    )
  })
}

test "a delete on the newest version erases a removed field's value" with scenarios {
  scenario = """
    version 1
      add title
      add fax
    version 2
      remove fax
    node a v1
    a: set mug title Mug
    a: set mug fax 1
    a: upgrade v2
    a: delete mug
    a: explain mug
    show
    a: set mug title Cup
    """
  expect_run(scenario, """
    node a v1
    a: set mug title Mug
      saved as a@1
    a: set mug fax 1
      saved as a@2
    a: upgrade v2
      title has 1 edit from v1
        v1 -> v2: no step changes title
      fax has 1 edit from v1
        v1 -> v2: fax is removed
    a: delete mug
      saved as a@3
    a: explain mug
      a@1 (v1) writes Mug to mug.title
        v1 -> v2: no step changes title
        erased by a@3
      a@2 (v1) writes 1 to mug.fax
        v1 -> v2: fax is removed
        erased by a@3
      a@3 (v2) deletes mug
      mug is deleted
    show
      a (v2)
        (no records)
    a: set mug title Cup
      saved as a@4
    The end: every node is running, and the network is repaired.
    v1
      mug: title = Cup, fax = (unset)
    v2
      mug: title = Cup
    Messages: 0 sent, 0 lost, 0 duplicated, 0 delays.
    All nodes agree, in every version.
    """)
}

test "a delete on the newest version erases hidden entries, but not one that hasn't reached it"
    with scenarios {
  scenario = """
    version 1
      add tag
      wrap tag
    version 2
      unwrap tag
    node old v1
    node new v2
    old: append mug tag home
    old: append mug tag gift
    settle
    old: append mug tag sale
    new: delete mug
    show
    """
  expect_run(scenario, """
    node old v1
    node new v2
    old: append mug tag home
      saved as old@1
    old: append mug tag gift
      saved as old@2
    settle
      new (v2) gets 2 edits from old
        old@1 (v1) appends home to mug.tag
          v1 -> v2: tag becomes a single value, which is the list's first entry
        old@2 (v1) appends gift to mug.tag
          v1 -> v2: tag becomes a single value, which is the list's first entry
    old: append mug tag sale
      saved as old@3
    new: delete mug
      saved as new@3
    show
      old (v1)
        mug: tag = [home, gift, sale]
      new (v2)
        (no records)
    The end: every node is running, and the network is repaired.
      old (v1) gets 1 edit from new
        new@3 (v2) deletes mug
      new (v2) gets 1 edit from old
        old@3 (v1) appends sale to mug.tag
          v1 -> v2: tag becomes a single value, which is the list's first entry
    v1
      mug: tag = [sale]
    v2
      mug: tag = sale
    Messages: 7 sent, 0 lost, 0 duplicated, 0 delays.
    All nodes agree, in every version.
    """)
}

test "an old node's delete counts the values that it spares" with scenarios {
  scenario = """
    version 1
      add tag
    version 2
      wrap tag
      add currency
    node old v1
    node new v2
    new: append mug tag home
    new: append mug tag gift
    new: set mug currency EUR
    settle
    old: delete mug
    old: delete mug
    settle
    show
    new: delete mug
    """
  expect_run(scenario, """
    node old v1
    node new v2
    new: append mug tag home
      saved as new@1
    new: append mug tag gift
      saved as new@2
    new: set mug currency EUR
      saved as new@3
    settle
      old (v1) gets 3 edits from new
        new@1 (v2) appends home to mug.tag
          v2 -> v1: tag becomes a single value, which is the list's first entry
        new@2 (v2) appends gift to mug.tag
          v2 -> v1: tag becomes a single value, which is the list's first entry
        new@3 (v2) writes EUR to mug.currency
          v2 -> v1: currency hasn't been added yet
    old: delete mug
      saved as old@4, sparing 2 values that v1 didn't show
    old: delete mug
      saved as old@5, sparing 1 value that v1 didn't show
    settle
      new (v2) gets 2 edits from old
        old@4 (v1) deletes mug
        old@5 (v1) deletes mug
    show
      old (v1)
        mug: tag = (unset)
      new (v2)
        mug: tag = [], currency = EUR
    new: delete mug
      saved as new@6
    The end: every node is running, and the network is repaired.
      old (v1) gets 1 edit from new
        new@6 (v2) deletes mug
    v1
      (no records)
    v2
      (no records)
    Messages: 9 sent, 0 lost, 0 duplicated, 0 delays.
    All nodes agree, in every version.
    """)
}

test "a version is only the newest until another is declared" with scenarios {
  scenario = """
    version 1
      add title
      add fax
    version 2
      remove fax
    node a v1
    a: set mug fax 1
    a: set pen fax 2
    a: upgrade v2
    a: delete mug
    version 3
      rename title to name
    a: delete pen
    """
  expect_run(scenario, """
    node a v1
    a: set mug fax 1
      saved as a@1
    a: set pen fax 2
      saved as a@2
    a: upgrade v2
      fax has 2 edits from v1
        v1 -> v2: fax is removed
    a: delete mug
      saved as a@3
    a: delete pen
      saved as a@4, sparing 1 value that v2 didn't show
    The end: every node is running, and the network is repaired.
    v1
      pen: title = (unset), fax = 2
    v2
      pen: title = (unset)
    v3
      pen: name = (unset)
    Messages: 0 sent, 0 lost, 0 duplicated, 0 delays.
    All nodes agree, in every version.
    """)
}

test "the counts of messages have their digits grouped" with scenarios {
  scenario = """
    version 1
      add title
    node a v1
    node b v1
    node c v1
    network duplicate 100
    tick 500
    network duplicate 0
    partition a
    tick 500
    """
  expect_run(scenario, """
    node a v1
    node b v1
    node c v1
    network loss 0 duplicate 100 delay 0
    tick 500
    network loss 0 duplicate 0 delay 0
    partition a
    tick 500
    The end: every node is running, and the network is repaired.
    v1
      (no records)
    Messages: 6,000 sent, 2,000 lost, 3,000 duplicated, 0 delays.
    All nodes agree, in every version.
    """)
}
