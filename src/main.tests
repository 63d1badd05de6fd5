// These tests run the real main on a simulated machine.
import server/scenarios { CommandResult, run_command, write_file }

fn with_tool(scene: fn()) { scenarios.run(main, autostart: false, scene) }

const two_versions = """
  version 1
    add tag
  version 2
    wrap tag
  node old v1
  node new v2
  """

fn output_of(actions: Str, arguments: Str = "") -> Text {
  run = run_command(arguments, input: "{two_versions}\n{actions}\n")
  expect run.exit_code == 0 and run.stderr == ""
  run.stdout
}

test "a run ends with every version's records, even if it left everything broken" with scenarios {
  with_tool(() => {
    output = output_of(
      "network loss 100\nnew: append mug tag gift\nold: set mug tag home\nnew: crash\nsettle\nshow"
    )
    expect output.contains("show\n  old (v1)\n    mug: tag = home\n  new (v2) is down\n")
    expect output.ends_with("""
      v1
        mug: tag = home
      v2
        mug: tag = [home, gift]
      Messages: 4 sent, 0 lost, 0 duplicated, 0 delays.
      All nodes agree, in every version.

      """)
  })
}

test "every record is printed whole, on a late node too, and again after a rollback"
    with scenarios {
  with_tool(() => {
    output = output_of("""
      version 3
        add color default white
      new: append pen tag office
      new: append pen tag sale
      node late v3
      late: set mug color navy
      settle
      show
      old: upgrade v3
      old: crash
      old: restart
      old: rollback v1
      show
      """)
    v1: List<Text> = ["mug: tag = (unset)", "pen: tag = office"]
    v2: List<Text> = ["mug: tag = []", "pen: tag = [office, sale]"]
    v3: List<Text> = [
      "mug: tag = [], color = navy",
      "pen: tag = [office, sale], color = white (default)",
    ]
    nodes = section("old (v1)", v1) + section("new (v2)", v2) + section("late (v3)", v3)
    expect output.count(section("show", nodes).join("\n")) == 2
    versions = section("v1", v1) + section("v2", v2) + section("v3", v3)
    expect output.contains("\n{versions.join("\n")}\nMessages:")
  })
}

fn section(heading: Str, lines: [Text]) -> List<Text> {
  var all: List<Text> = [heading]
  for line in lines { all.push("  {line}") }
  all
}

test "translations are explained on arrival, on a deploy and on request" with scenarios {
  with_tool(() => {
    expect output_of(
      "new: append mug tag gift\ntick\nnew: rollback v1\nold: upgrade v2\nold: explain mug"
    )
      .contains("""
        tick 1
          old (v1) gets 1 edit from new
            new@1 (v2) appends gift to mug.tag
              v2 -> v1: tag becomes a single value, which is the list's first entry
        new: rollback v1
          tag has 1 edit from v2
            v2 -> v1: tag becomes a single value, which is the list's first entry
        old: upgrade v2
        old: explain mug
          new@1 (v2) appends gift to mug.tag
            shown in tag
          mug: tag = [gift]
        """)
  })
}

test "a refused action says why, and the run goes on" with scenarios {
  with_tool(() => {
    expect output_of("old: append mug tag gift\nold: rollback v2\nshow").contains("""
      old: append mug tag gift
        refused: the field isn't a list in the node's version
      old: rollback v2
        refused: that version isn't older than the node's
      show
        old (v1)
          (no records)
      """)
  })
}

test "a random run repeats exactly when its actions are put in a scenario" with scenarios {
  with_tool(() => {
    output = output_of("", "--random 200 --seed 7")
    for word in [
      "upgrade", "rollback", "crash", "restart", "partition", "heal", "network", "append",
    ] {
      expect output.contains(word)
    }

    (story, _) = output.cut_text("The end")
    taken = story.lines().filter(line => not line.starts_with(" ") and not line.starts_with("node"))
    expect output_of(taken.join("\n"), "--seed 7") == output
    expect output_of("", "--random 200 --seed 8") != output
  })
}

test "input that can't be used runs nothing" with scenarios {
  with_tool(() => {
    expect run_command("missing")
      == CommandResult { exit_code: 2, stderr: "together: \"missing\": no such file or folder\n" }
    expect run_command("", input: "{two_versions}\nlost: crash")
      == CommandResult { exit_code: 1, stderr: "together: line 7: there's no node lost\n" }
    write_file("binary", [0xff])
    expect run_command("binary")
      == CommandResult { exit_code: 1, stderr: "together: the scenario isn't UTF-8\n" }
    expect run_command("", input: "") == CommandResult { stdout: "The scenario has no nodes.\n" }
  })
}

test "a node says which value its edit keeps" with scenarios {
  with_tool(() => {
    output = output_of("""
      version 3
        map tag home to 'living room'
      new: upgrade v3
      new: append mug tag 'living room'
      settle
      old: set mug tag home
      """)
    expect output.contains("home\n  saved as old@2, keeping 'living room' from v3\n")
  })
}
