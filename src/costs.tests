// What an action costs mustn't grow with things that it has no need to look at. A test's CPU limit
// counts steps and not time, so these give the same answer on any machine.
import tasks
import ./actions { Action, NodeAction }
import ./chaos { Chaos }
import ./cluster { Cluster }
import ./requests { Operation, Request }
import ./samples { mapping, schema_of, shop, write_of }
import ./schema { Schema }
import ./simulation
import ./writes { Stamp }

fn within<R: Copy + Owned, E: Copy>(limit: Duration, work: concurrent fn() -> R fails E) -> R {
  tasks.isolated(limits: tasks.Limits { cpu: :total(limit) }, work)
}

// The shop, and then versions that leave its newest layout as it is.
fn shop_with_more_versions(count: Size) -> Schema {
  var schema = shop()
  for _ in 0..count {
    schema.start_version()
    schema.declare(:rename("name", "spare"))
    schema.declare(:rename("spare", "name"))
  }

  schema
}

test "reading and editing records costs the same, however many versions lie between" {
  schema = shop_with_more_versions(each(0, 1000))
  newest = schema.version_count()
  var cluster = Cluster(schema, 1)
  cluster.join("old", 1)
  cluster.join("new", newest)
  for _ in 0..20 {
    _ = cluster.submit("old", Request { record: "mug", field: "title", operation: :set("Mug") })
    _ = cluster.submit("new", Request { record: "mug", field: "tags", operation: :set("gift") })
  }

  _ = cluster.tick()
  for _, node in cluster.nodes {
    expect within(1ms, () => node.records()).size == 1

    request = Request { record: "mug", field: "title", operation: :set("Cup") }
    stamp = Stamp { time: 1000, author: node.name }
    response = within(1ms, () => {
      requests.make_write(schema, node.version, node.journal.history("mug"), request, stamp)
    })

    expect write_of(response).value()?.text == "Cup"
  }
}

// Two nodes that hold this many records, and have each been deployed since they got them.
fn stocked_cluster(record_count: Size) -> Cluster {
  var cluster = Cluster(shop(), 1)
  for name in ["east", "west"] { cluster.join(name, 1) }
  for number in 0..record_count {
    request = Request { record: "old-{number}", field: "title", operation: :set("Mug") }
    _ = cluster.submit("east", request)
  }

  _ = cluster.tick()
  for name in ["east", "west"] { cluster.upgrade(name, 2) }
  cluster
}

test "edits, ticks, crashes and deploys cost the same, however many other records there are" {
  stocked = stocked_cluster(each(0, 5000))
  done_count = within(40ms, () => {
    var cluster = copy stocked, chaos = Chaos(1), count = 0
    for _ in 0..1000 {
      action = chaos.next_action(cluster)
      if simulation.perform(edit cluster, action) is :done(_) { count += 1 }
    }

    count
  })

  expect done_count == 1000
}

test "deletes and deploys cost the same, however many other records have been deleted" {
  var emptied = stocked_cluster(each(0, 5000))
  for key in emptied.nodes["east"].journal.keys() { _ = emptied.delete("east", 5, key) }
  emptied.upgrade("east", 3)
  done_count = within(20ms, () => {
    var cluster = copy emptied, count = 0
    for number in 0..100 {
      record = "new-{number}"
      request = Request { record, field: "name", operation: :set("Mug") }
      actions: List<NodeAction> = [:submit(request), :upgrade(4), :delete(record, 5), :roll_back(3)]
      for action in actions {
        if simulation.perform(edit cluster, :at("east", action)) is :done(_) { count += 1 }
      }
    }

    count
  })

  expect done_count == 400
}

// Each of these can go on for ever. A node on version 1 and one on version 3 take them in turn.
type Routine = restock | sell_out | discontinue | review | rotate_tags | redeploy | crash | slip

fn Routine.actions(self, record: Str, round: Int) -> List<Action> {
  restock = change("old", record, "stock", :set("{round}"))
  append = change("new", record, "tags", :append("{round}"))
  match self {
    :restock => [
      restock,
      change("new", record, "stock", :set("none")),
      :tick(1),
      change("new", record, "stock", :set("{round}")),
      change("new", record, "stock", :set("{round}")),
    ]
    :sell_out => [restock, :tick(1), change("new", record, "stock", :clear)]
    :discontinue => [
      restock,
      :at("old", :delete(record, 3)),
      append,
      :tick(1),
      :at("new", :delete(record, 3)),
    ]
    :review => [append, restock, :tick(1)]
    :rotate_tags => [
      append,
      change("new", record, "tags", :replace(1, "sale")),
      change("new", record, "tags", :remove(1)),
    ]
    :redeploy => [
      restock,
      :at("old", :upgrade(2)),
      :at("old", :delete(record, 3)),
      :at("old", :roll_back(1)),
    ]
    :crash => [restock, :tick(1), :at("new", :crash), :at("new", :restart), :tick(1), append]
    :slip => [restock, :tick(1), change("new", record, "tags", :remove(1))]  // That's refused.
  }
}

fn change(name: Str, record: Str, field: Str, operation: Operation) -> Action {
  :at(name, :submit(Request { record, field, operation }))
}

test "edits of every kind cost the same on one record as when they're spread over many" {
  routine = each(Routine.all)
  record_count = each(1000, 1)
  refused_count = within(50ms, () => {
    var cluster = Cluster(shop(), 1), count = 0
    cluster.join("old", 1)
    cluster.join("new", 3)
    for round in 0..1000 {
      for action in routine.actions("item-{round % record_count}", round) {
        if simulation.perform(edit cluster, action) is :refused(_) { count += 1 }
      }
    }

    count
  })

  expect refused_count == if routine is :slip { 1000 } else { 0 }
}

test "writing, receiving and showing values costs the same, however many pairs their map has" {
  (writer, prefix) = each(("old", "A"), ("new", "B"), ("old", "unpaired"), ("new", "unpaired"))
  pair_count = each(100, 20_000)
  pairs = List.filled_by(pair_count, at => ("A{at}", "B{at}"))
  renumbering = mapping(pairs.map(pair => (pair.0[..], pair.1[..])))
  schema = schema_of([[:add("sku", none)], [:convert("sku", renumbering)]])
  last_line = within(5ms, () => {
    var cluster = Cluster(schema, 1)
    cluster.join("old", 1)
    cluster.join("new", 2)
    for number in pair_count - 100..pair_count {
      action = change(writer, "item-{number}", "sku", :set("{prefix}{number}"))
      _ = simulation.perform(edit cluster, action)
    }

    simulation.finish(edit cluster).pop()
  })

  expect last_line == "All nodes agree, in every version."
}
