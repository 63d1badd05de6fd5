// What an action costs mustn't grow with things that it has no need to look at. A test's CPU limit
// counts steps and not time, so these give the same answer on any machine.
import tasks
import ./cluster { Cluster }
import ./requests { Request }
import ./samples { shop }
import ./schema { Schema }
import ./writes { Stamp }

fn within<R: Copy + Owned, E: Copy>(limit: Duration, work: concurrent fn() -> R fails E) -> R {
  tasks.isolated(limits: tasks.Limits { cpu: :total(limit) }, work)
}

// The shop, and then versions that leave its newest layout as it is.
fn shop_with_more_versions(count: Size) -> Schema {
  var schema = shop()
  for _ in 0..count {
    schema.start_version()
    schema.declare(:rename("name", "spare"))
    schema.declare(:rename("spare", "name"))
  }

  schema
}

test "reading and editing records costs the same, however many versions lie between" {
  schema = shop_with_more_versions(each(0, 1000))
  newest = schema.version_count()
  var cluster = Cluster(schema, 1)
  cluster.join("old", 1)
  cluster.join("new", newest)
  for _ in 0..20 {
    _ = cluster.submit("old", Request { record: "mug", field: "title", operation: :set("Mug") })
    _ = cluster.submit("new", Request { record: "mug", field: "tags", operation: :set("gift") })
  }

  _ = cluster.tick()
  for _, node in cluster.nodes {
    expect within(1ms, () => node.records(schema)).size == 1

    request = Request { record: "mug", field: "title", operation: :set("Cup") }
    stamp = Stamp { time: 1000, author: node.name }
    write = within(1ms, () => {
      requests.make_write(schema, node.version, node.journal.history("mug"), request, stamp)
    })

    expect write.value == "Cup"
  }
}
