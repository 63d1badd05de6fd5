import ./display
import ./samples { request_for, shop }

fn old_and_new() -> Cluster {
  var cluster = Cluster(shop(), 1)
  cluster.join("old", 1)
  cluster.join("new", 3)
  cluster
}

fn Cluster.shown(self, name: Str) -> Text {
  @nodes[name].records().map(display.record_text).join("\n")
}

test "both sides of a partition accept writes, and agree one tick after it heals" {
  var cluster = old_and_new()
  cluster.partition(["old"])
  _ = cluster.submit("old", request_for("mug", "tag", :set("home")))
  _ = cluster.submit("new", request_for("mug", "tags", :append("gift")))
  expect cluster.tick() == [] and cluster.is_settled()

  cluster.heal()
  expect not cluster.is_settled()
  expect cluster.tick().size == 2 and cluster.is_settled()
  expect cluster.shown("old").contains("tag = home,")
  expect cluster.shown("new").contains("tags = [home, gift],")
}

test "a crashed node does nothing, and catches up once it's restarted" {
  var cluster = old_and_new()
  _ = cluster.submit("new", request_for("mug", "name", :set("Mug")))
  _ = cluster.tick()
  expect cluster.crash("old") == 1
  expect cluster.crash("old") fails WrongState.down
  expect cluster.submit("old", request_for("mug", "tag", :clear)) fails WrongState.down
  expect cluster.upgrade("old", 2) fails :down
  expect cluster.tick() == [] and cluster.shown("old") == ""

  cluster.restart("old")
  expect cluster.restart("old") fails :running
  _ = cluster.tick()
  expect cluster.shown("old").contains("title = Mug,")
}

test "an upgrade goes to a newer version, and a rollback to an older one" {
  var cluster = old_and_new()
  expect cluster.upgrade("new", each(2, 3)) fails :not_newer
  expect cluster.roll_back("new", each(3, 4)) fails :not_older
}

test "there's nothing to wait for on a network that delivers nothing" {
  var cluster = old_and_new()
  _ = cluster.submit("old", request_for("mug", "tag", :set("home")))
  cluster.set_faults(each(Faults { loss: 100 }, Faults { delay: 100 }))
  expect cluster.is_settled()
}

test "a value that's written at the same time as a delete stays, and its record is listed" {
  var cluster = old_and_new()
  _ = cluster.submit("old", request_for("mug", "title", :set("Mug")))
  _ = cluster.submit("old", request_for("mug", "stock", :set("7")))
  _ = cluster.tick()
  newest = cluster.nodes["new"].version
  _ = cluster.delete("new", newest, "mug")
  expect cluster.shown("new") == ""

  _ = cluster.submit("old", request_for("mug", "stock", :set("6")))
  _ = cluster.tick()
  expect cluster.shown("old") == "mug: title = (unset), tag = (unset), stock = 6"
  expect cluster.shown("new")
    == "mug: name = (unset), tags = [], stock = 6, currency = USD (default)"
}
