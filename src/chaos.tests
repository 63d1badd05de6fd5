import ./random_runs { answer_to, for_random_actions, take_random_actions }
import ./samples { mapping, repriced_shop, scaling }
import ./schema { Schema, Step }
import ./simulation

// With only three names, they're often reused and traded.
type Name = a | b | c

type Draft =
  | next_version
  | add(Name)
  | remove(Name)
  | rename(Name, Name)
  | default(Name)
  | wrap(Name)
  | unwrap(Name)
  | map(Name, older: Name, newer: Name)
  | scale(Name)

fn step_of(draft: Draft) -> Step? {
  match draft {
    :next_version => none
    :add(field) => :add(field.name, none)
    :remove(field) => :remove(field.name)
    :rename(from, to) => :rename(from.name, to.name)
    :default(field) => :set_default(field.name, "default")
    :wrap(field) => :wrap(field.name)
    :unwrap(field) => :unwrap(field.name)
    :map(field, older, newer) => :convert(field.name, mapping([(older.name, newer.name)]))
    :scale(field) => :convert(field.name, scaling("0.3", 2, 1))
  }
}

// Leaves out the steps that the schema refuses.
fn schema_from(drafts: [Draft]) -> Schema {
  var schema = Schema.new()
  schema.start_version()
  for draft in drafts {
    if step_of(draft) is some(step) {
      schema.declare(step) catch _ {}
    } else {
      schema.start_version()
    }
  }

  schema
}

test "on any schema, no random action is refused and the nodes agree" (
  drafts: List<Draft>,
  seed: Int,
) {
  schema = schema_from(drafts)
  var cluster = Cluster(schema, seed)
  cluster.join("old", 1)
  cluster.join("middle", schema.version_count().ceil_div(2))
  cluster.join("new", schema.version_count())
  take_random_actions(edit cluster, seed, 80)
  expect simulation.finish(edit cluster).last() == "All nodes agree, in every version."
}

test "random edits write values that each step converts, and write back what's shown" {
  var cluster = Cluster(repriced_shop(), 1), lines = List<Text>()
  cluster.join("old", 1)
  cluster.join("new", 3)
  var write_backs = Set<Text>()
  for_random_actions(edit cluster, 1, 3000, (edit running, action) => {
    said = answer_to(edit running, action)
    lines += said
    if action is :at(_, :submit(request)) and said == ["unchanged"] {
      write_backs.add(if request.operation is :set(_) { "set" } else { "replace" })
    }
  })

  expect lines.any(line => line.contains(", keeping "))
  expect write_backs == Set.of(["set", "replace"])
  for reading in ["blue from v1 reads as navy", "cobalt from v3 reads as blue"] {
    expect lines.any(line => line.ends_with(reading))
  }

  writes = cluster.nodes["old"].journal.writes
  for name in ["price", "cents"] {
    expect writes.any(write => {
      write.kind is :field(field, some(value))
        and field == name
        and value.kept is none
        and numbers.parse(value.text) is not none
        and value.text is not "5.00" | "500"
    })
  }

  expect writes.all(write => {
    :field("title", some(value)) = write.kind else return true
    value.text.starts_with("value-")
  })
}
