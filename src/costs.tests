// What an action costs mustn't grow with things that it has no need to look at. A test's CPU limit
// counts steps and not time, so these give the same answer on any machine.
import tasks
import ./actions { Action, NodeAction }
import ./cluster { Cluster }
import ./random_runs { take_random_actions }
import ./requests
import ./samples { mapping, request_for, schema_of, shop, shop_newest, write_of }
import ./scenario
import ./schema { Schema }
import ./simulation
import ./writes { Stamp }

fn within<R: Copy + Owned, E: Copy>(limit: Duration, work: concurrent fn() -> R fails E) -> R {
  tasks.isolated(limits: tasks.Limits { cpu: :total(limit) }, work)
}

// The shop, and then versions that leave its newest layout as it is.
fn shop_with_more_versions(count: Size) -> Schema {
  var schema = shop()
  for _ in 0..count {
    schema.start_version()
    schema.declare(:rename("name", "spare"))
    schema.declare(:rename("spare", "name"))
  }

  schema
}

test "reading and editing records costs the same, however many versions lie between" {
  schema = shop_with_more_versions(each(0, 1000))
  newest = schema.version_count()
  var cluster = Cluster(schema, 1)
  cluster.join("old", 1)
  cluster.join("new", newest)
  for _ in 0..20 {
    _ = cluster.submit("old", request_for("mug", "title", :set("Mug")))
    _ = cluster.submit("new", request_for("mug", "tags", :set("gift")))
  }

  _ = cluster.tick()
  for _, node in cluster.nodes {
    expect within(1ms, () => node.records()).size == 1

    request = request_for("mug", "title", :set("Cup"))
    stamp = Stamp { time: 1000, author: node.name }
    response = within(1ms, () => {
      requests.make_write(schema, node.version, node.journal.history("mug"), request, stamp)
    })

    expect write_of(response).value()?.text == "Cup"
  }
}

// Two nodes that hold this many records, and have each been deployed since they got them.
fn stocked_cluster(record_count: Size) -> Cluster {
  var cluster = Cluster(shop(), 1)
  for name in ["east", "west"] { cluster.join(name, 1) }
  for number in 0..record_count {
    request = request_for("old-{number}", "title", :set("Mug"))
    _ = cluster.submit("east", request)
  }

  _ = cluster.tick()
  for name in ["east", "west"] { cluster.upgrade(name, 2) }
  cluster
}

test "edits, ticks, crashes and deploys cost the same, however many other records there are" {
  stocked = stocked_cluster(each(0, 5000))
  expect within(40ms, () => {
    var cluster = copy stocked
    take_random_actions(edit cluster, 1, 1000)
  }) succeeds
}

test "deletes and deploys cost the same, however many other records have been deleted" {
  var emptied = stocked_cluster(each(0, 5000))
  for key in emptied.nodes["east"].journal.keys() { _ = emptied.delete("east", shop_newest, key) }
  emptied.upgrade("east", 3)
  done_count = within(20ms, () => {
    var cluster = copy emptied, count = 0
    for number in 0..100 {
      record = "new-{number}"
      request = request_for(record, "name", :set("Mug"))
      actions: List<NodeAction> = [
        :submit(request),
        :upgrade(4),
        :delete(record, shop_newest),
        :roll_back(3),
      ]
      for action in actions {
        if simulation.perform(edit cluster, :at("east", action)) is :done(_) { count += 1 }
      }
    }

    count
  })

  expect done_count == 400
}

// Each of these can go on for ever. A node on version 1 and one on version 3 take them in turn.
type Routine = restock | sell_out | discontinue | review | rotate_tags | redeploy | crash | slip

fn Routine.lines(self, record: Str, round: Int) -> List<Text> {
  restock = "old: set {record} stock {round}"
  append = "new: append {record} tags {round}"
  match self {
    :restock => [
      restock,
      "new: set {record} stock none",
      "tick",
      "new: set {record} stock {round}",
      "new: set {record} stock {round}",
    ]
    :sell_out => [restock, "tick", "new: clear {record} stock"]
    :discontinue => [restock, "old: delete {record}", append, "tick", "new: delete {record}"]
    :review => [append, restock, "tick"]
    :rotate_tags => [append, "new: replace {record} tags 1 sale", "new: remove {record} tags 1"]
    :redeploy => [restock, "old: upgrade v2", "old: delete {record}", "old: rollback v1"]
    :crash => [restock, "tick", "new: crash", "new: restart", "tick", append]
    :slip => [restock, "tick", "new: remove {record} tags 1"]  // That's refused.
  }
}

test "edits of every kind cost the same on one record as when they're spread over many" {
  routine = each(Routine.all)
  record_count = each(1000, 1)

  // The steps are the shop's. These lines only make the new node's version the newest.
  var lines: List<Text> = ["version 1", "version 2", "version 3", "node old v1", "node new v3"]
  for round in 0..1000 { lines += routine.lines("item-{round % record_count}", round) }
  parsed = scenario.parse(lines.join("\n"))
  refused_count = within(45ms, () => {
    var cluster = Cluster(shop(), 1), count = 0
    for action in parsed.actions {
      if simulation.perform(edit cluster, action) is :refused(_) { count += 1 }
    }

    count
  })

  expect refused_count == if routine is :slip { 1000 } else { 0 }
}

test "writing, receiving and showing values costs the same, however many pairs their map has" {
  (writer, prefix) = each(("old", "A"), ("new", "B"), ("old", "unpaired"), ("new", "unpaired"))
  pair_count = each(100, 20_000)
  pairs = List.filled_by(pair_count, at => ("A{at}", "B{at}"))
  renumbering = mapping(pairs.map(pair => (pair.0[..], pair.1[..])))
  schema = schema_of([[:add("sku", none)], [:convert("sku", renumbering)]])
  last_line = within(5ms, () => {
    var cluster = Cluster(schema, 1)
    cluster.join("old", 1)
    cluster.join("new", 2)
    for number in pair_count - 100..pair_count {
      action: Action =
        :at(writer, :submit(request_for("item-{number}", "sku", :set("{prefix}{number}"))))
      _ = simulation.perform(edit cluster, action)
    }

    simulation.finish(edit cluster).pop()
  })

  expect last_line == "All nodes agree, in every version."
}
