import ./schema { Step }
import ./simulation

// With only three names, they're often reused and traded.
type Name = a | b | c

type Draft =
  | next_version
  | add(Name)
  | remove(Name)
  | rename(Name, Name)
  | default(Name)
  | wrap(Name)
  | unwrap(Name)

fn step_of(draft: Draft) -> Step? {
  match draft {
    :next_version => none
    :add(field) => :add(field.name, none)
    :remove(field) => :remove(field.name)
    :rename(from, to) => :rename(from.name, to.name)
    :default(field) => :set_default(field.name, "default")
    :wrap(field) => :wrap(field.name)
    :unwrap(field) => :unwrap(field.name)
  }
}

// Leaves out the steps that the schema refuses.
fn schema_from(drafts: [Draft]) -> Schema {
  var schema = Schema.new()
  schema.start_version()
  for draft in drafts {
    if step_of(draft) is some(step) {
      schema.declare(step) catch _ {}
    } else {
      schema.start_version()
    }
  }

  schema
}

test "on any schema, no random action is refused and the nodes agree" (
  drafts: List<Draft>,
  seed: Int,
) {
  schema = schema_from(drafts)
  var cluster = Cluster(schema, seed), chaos = Chaos(seed)
  cluster.join("old", 1)
  cluster.join("middle", schema.version_count().ceil_div(2))
  cluster.join("new", schema.version_count())
  for _ in 0..80 {
    action = chaos.next_action(cluster)
    expect simulation.perform(edit cluster, action) is :done(_)
  }

  expect simulation.finish(edit cluster).last() == "All nodes agree, in every version."
}
