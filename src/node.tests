import ./display
import ./samples { ShopVersion, shop }

fn Node.set(edit self, record: Str, field: Str, value: Str) {
  _ = @submit(shop(), Request { record, field, operation: :set(value) })
}

fn Node.shown(self) -> List<Text> { @records(shop()).map(display.record_text) }

fn stocked() -> Node {
  var node = Node("east", 1)
  node.set("pen", "stock", "7")
  node.set("mug", "title", "Mug")
  node
}

test "an upgrade changes what's shown, and not what's stored" {
  var node = stocked()
  node.deploy(4)
  expect node.shown() == [
    "mug: name = Mug, tags = [], currency = [USD] (default)",
    "pen: name = (unset), tags = [], currency = [USD] (default)",
  ]
  expect node.journal.writes == stocked().journal.writes
}

test "a rollback shows the same records, even if the new version crashed" {
  newer: ShopVersion = each(2..=5)
  var node = stocked()
  node.deploy(newer)
  node.crash()
  node.deploy(1)
  expect node.shown() == [
    "mug: title = Mug, tag = (unset), stock = (unset)",
    "pen: title = (unset), tag = (unset), stock = 7",
  ]
}

test "what was written before a rollback is there after the next upgrade" {
  var node = Node("east", 2)
  node.set("mug", "currency", "EUR")
  node.deploy(1)
  node.set("mug", "title", "Mug")
  node.deploy(2)
  expect node.shown() == ["mug: name = Mug, tag = (unset), stock = (unset), currency = EUR"]
}

test "a crash keeps the node's own writes, and its stamps go on from them" {
  var node = stocked()
  node.crash()
  node.set("pen", "stock", "6")
  expect node.journal.writes.map(write => "{write.stamp}") == ["east@1", "east@2", "east@3"]
}
