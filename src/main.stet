// The command: reads a scenario, runs it, and prints what happens.
import cli
import io
import system
import ./actions { Action }
import ./chaos { Chaos }
import ./cluster { Cluster }
import ./display
import ./scenario
import ./simulation

// Simulates replicas that run different versions of a record's layout.
//
// A scenario declares versions, each as a list of steps:
//   version N
//     add FIELD [default VALUE]     default FIELD VALUE
//     rename FIELD to NAME          remove FIELD
//     wrap FIELD                    unwrap FIELD
//     map FIELD OLD to NEW [OLD to NEW]...
//     scale FIELD by FACTOR places OLD to NEW
//
// And it says what happens, with one action on each line:
//   node NAME vN                    NAME: set RECORD FIELD VALUE
//   NAME: upgrade vN                NAME: clear RECORD FIELD
//   NAME: rollback vN               NAME: append RECORD FIELD VALUE
//   NAME: crash                     NAME: replace RECORD FIELD POSITION VALUE
//   NAME: restart                   NAME: remove RECORD FIELD POSITION
//   partition NAME...               network [loss P] [duplicate P] [delay P]
//   heal                            tick [COUNT]
//   settle                          show
//   NAME: explain RECORD            NAME: delete RECORD
data Options {
  file: cli.File?,   // the scenario, or else standard input
  random: Size = 0,  // take N random actions after the scenario's own
  seed: Int = 1,     // decides all that's random
}

Options is cli.Cli { file as "FILE" }

fn print_lines(lines: [Text]) {
  for line in lines { Console.print(line) }
}

fn run_action(edit cluster: Cluster, action: Action) {
  Console.print(action.line())
  match simulation.perform(edit cluster, action) {
    :done(lines) => print_lines(display.indented(lines))
    :refused(reason) => Console.print("  refused: {reason}")
  }
}

fn main() -> u8 {
  options = cli.read<Options>("together") catch e { return cli.report(e) }
  input = io.reader_or_stdin(options.file?.path()).read_all() catch e {
    return io.report(2, "together: {e}")
  }

  text = input.utf8() else return io.report(1, "together: the scenario isn't UTF-8")
  parsed = scenario.parse(text) catch line {
    return io.report(1, "together: line {line.number}: {system.unquoted_line(line.reason)}")
  }

  var cluster = Cluster(parsed.schema, options.seed)
  for action in parsed.actions { run_action(edit cluster, action) }

  var chaos = Chaos(options.seed)
  for _ in 0..options.random {
    action = chaos.next_action(cluster)
    run_action(edit cluster, action)
  }

  print_lines(simulation.finish(edit cluster))
  0
}
