import ./display
import ./samples { ShopVersion, request_for, shop_newest, shop_node }

fn Node.shown(self) -> List<Text> { @records().map(display.record_text) }

fn stocked() -> Node {
  var node = shop_node("east", 1)
  _ = node.submit(request_for("pen", "stock", :set("7")))
  _ = node.submit(request_for("mug", "title", :set("Mug")))
  node
}

test "an upgrade changes what's shown, and not what's stored" {
  var node = stocked()
  node.deploy(4)
  expect node.shown() == [
    "mug: name = Mug, tags = [], currency = [USD] (default)",
    "pen: name = (unset), tags = [], currency = [USD] (default)",
  ]
  expect node.journal.writes == stocked().journal.writes
}

test "a rollback shows the same records, even if the new version crashed" {
  newer: ShopVersion = each(2..=shop_newest)
  var node = stocked()
  node.deploy(newer)
  node.crash()
  node.deploy(1)
  expect node.shown() == [
    "mug: title = Mug, tag = (unset), stock = (unset)",
    "pen: title = (unset), tag = (unset), stock = 7",
  ]
}

test "what was written before a rollback is there after the next upgrade" {
  var node = shop_node("east", 2)
  _ = node.submit(request_for("mug", "currency", :set("EUR")))
  node.deploy(1)
  _ = node.submit(request_for("mug", "title", :set("Mug")))
  node.deploy(2)
  expect node.shown() == ["mug: name = Mug, tag = (unset), stock = (unset), currency = EUR"]
}

test "a crash keeps the node's own writes, and its stamps go on from them" {
  var node = stocked()
  node.crash()
  _ = node.submit(request_for("pen", "stock", :set("6")))
  expect node.journal.writes.map(write => display.stamp_text(write.stamp))
    == ["east@1", "east@2", "east@3"]
}

test "a position past the end of a list is refused, and makes no edit" {
  var node = shop_node("east", 3)
  _ = node.submit(request_for("mug", "tags", :append("home")))
  (record, position) = each(("mug", 2), ("pen", 1))
  request = request_for(record, "tags", each(:replace(position, "sale"), :remove(position)))

  expect node.submit(request) fails :no_such_entry
  expect node.journal.writes.size == 1
}

fn Node.reply_to(edit self, message: Message) -> Message {
  :reply(reply) = @receive(message) else panic("there was no reply")
  reply
}

test "a node gets what it lacks once, in the layout that it was written in" {
  var east = stocked(), west = shop_node("west", 3)
  reply = east.reply_to(west.announce())
  expect west.receive(reply) == :learned(east.journal.writes)
  expect west.receive(reply) == :nothing
  expect west.journal.writes == east.journal.writes
  expect east.receive(west.announce()) == :nothing
}

test "an old node passes on writes to fields that it doesn't have" {
  var east = shop_node("east", 2), relay = shop_node("relay", 1), west = shop_node("west", 2)
  _ = east.submit(request_for("mug", "currency", :set("EUR")))
  _ = relay.receive(east.reply_to(relay.announce()))
  _ = west.receive(relay.reply_to(west.announce()))
  expect west.shown() == east.shown()
}

test "a crash loses unsaved writes, and a late reply still leaves no gap" {
  var east = stocked(), west = shop_node("west", 1)
  _ = west.receive(east.reply_to(west.announce()))
  _ = east.submit(request_for("pen", "stock", :set("6")))
  reply = east.reply_to(west.announce())
  _ = west.receive(reply)

  west.crash()
  expect west.journal.writes == stocked().journal.writes
  _ = west.receive(reply)
  expect west.journal.writes == east.journal.writes
}

test "a deploy saves what the node has received" {
  var east = stocked(), west = shop_node("west", 1)
  _ = west.receive(east.reply_to(west.announce()))
  west.deploy(2)
  west.crash()
  west.deploy(1)
  expect west.shown() == east.shown()
}

test "a deleted value doesn't come back after a crash, a deploy or a repeated message" {
  var east = stocked(), west = shop_node("west", 1)
  reply = east.reply_to(west.announce())
  _ = west.receive(reply)
  _ = west.delete(shop_newest, "mug")
  west.crash()
  expect west.receive(reply) == :nothing
  west.deploy(each(1..=shop_newest))
  expect west.records().map(record => record.key) == ["pen"]
}

test "a crash forgets an unsaved write, even one that a refused edit had read" {
  var east = stocked(), west = shop_node("west", 1)
  _ = west.receive(east.reply_to(west.announce()))
  _ = east.submit(request_for("pen", "stock", :set("6")))
  _ = west.receive(east.reply_to(west.announce()))
  expect west.submit(request_for("pen", "stock", :remove(1))) fails :not_a_list

  west.crash()
  _ = west.submit(request_for("pen", "stock", :set("6")))
  expect west.journal.writes.last()?.replaces == [Stamp { time: 1, author: "east" }]
}
