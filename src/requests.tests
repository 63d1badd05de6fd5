import ./display
import ./samples { repriced_shop, shop, shop_newest, write_of }

// The writes to one record, which every version sees at once.
type History { schema: Schema = shop(), writes: List<Write> = [] }

fn History.make(edit self, version: Version, field: Str, operation: Operation) {
  stamp = Stamp { time: @writes.size + 1, author: "v{version}" }
  request = Request { record: "mug", field, operation }
  if make_write(@schema, version, @writes, request, stamp) is :write(write) { @writes.push(write) }
}

// The same for a node that didn't have the latest write, so that the two can conflict.
fn History.make_at_once(edit self, version: Version, field: Str, operation: Operation) {
  unseen = @writes.pop() else panic("there's no write")
  stamp = Stamp { time: @writes.size + 2, author: "v{version}" }
  request = Request { record: "mug", field, operation }
  write = write_of(make_write(@schema, version, @writes, request, stamp))
  @writes.extend([unseen, write])
}

fn History.shown(self, version: Version, name: Str) -> Text {
  record = view.read_record(@schema, version, "mug", @writes)
  display.content_text(
    record.fields.first_where(field => field.name == name) else panic("no field")
  )
}

fn three_tags() -> History {
  var history = History {}
  for tag in ["home", "gift", "sale"] { history.make(3, "tags", :append(tag)) }
  history
}

test "an old version sets and clears only the first entry of a list" {
  var history = three_tags()
  history.make(1, "tag", :set("kitchen"))
  expect history.shown(3, "tags") == "[kitchen, gift, sale]"

  history.make(1, "tag", :clear)
  expect history.shown(3, "tags") == "[gift, sale]"
  expect history.shown(1, "tag") == "gift"
}

test "a list's entries are replaced and removed by position" {
  var history = three_tags()
  history.make(3, "tags", :replace(2, "home"))
  expect history.shown(3, "tags") == "[home, home, sale]"
  history.make(3, "tags", :remove(1))
  expect history.shown(3, "tags") == "[home, sale]"
  history.make(3, "tags", :clear)
  expect history.shown(3, "tags") == "[]"
}

test "clearing an entry spares a value that was written to it meanwhile" {
  var east = three_tags(), west = three_tags()
  east.make(1, "tag", :clear)
  west.make(3, "tags", :replace(1, "kitchen"))
  west.writes.push(east.writes[3])
  expect west.shown(3, "tags") == "[kitchen, gift, sale]"
}

test "a list's default gives way to any edit, and is never stored" {
  (operation, expected) = each(
    (Operation.append("EUR"), "[EUR]"),
    (Operation.replace(1, "EUR"), "[EUR]"),
    (Operation.remove(1), "[]"),
    (Operation.clear, "[]"),
  )
  var history = History {}
  history.make(4, "currency", operation)
  expect history.shown(4, "currency") == expected
}

test "a request has to fit the node's own layout" {
  var history = three_tags()
  expect history.make(1, "tags", :clear) fails :no_such_field
  expect history.make(1, "tag", :append("new")) fails :not_a_list
  expect history.make(1, "tag", :remove(2)) fails :not_a_list
  expect history.make(3, "tags", :set("new")) fails :is_a_list
  expect history.make(3, "tags", :remove(4)) fails :no_such_entry
  expect history.make(4, "currency", :remove(2)) fails :no_such_entry
}

fn History.kept(self) -> Text? { display.original_text(try @writes.last()?.value()?.kept) }

test "writing back a value with no conflict makes no edit, whether or not it's converted" {
  var history = History { schema: repriced_shop() }
  history.make(3, "colour", :append("cobalt"))
  history.make(1, "title", :set("Mug"))
  before = copy history.writes
  for version in [1, 2] { history.make(version, "colour", :set("blue")) }
  for version in [3, 4] { history.make(version, "colour", :replace(1, "cobalt")) }
  for version in 1..=4 { history.make(version, "title", :set("Mug")) }
  expect history.writes == before
}

test "only the very text of a written value that's replaced is written back" {
  var history = History { schema: repriced_shop() }
  history.make(2, "cents", :set("500"))  // This is the default's text.
  expect history.writes.size == 1 and history.kept() is none
  history.make(1, "price", :set("5.0"))
  expect history.writes.size == 2 and history.kept() is none

  history.make(1, "colour", :set("blue"))
  for operation in [Operation.append("navy"), :append("red"), :replace(3, "navy")] {
    history.make(3, "colour", operation)
    expect history.kept() is none
  }

  expect history.shown(3, "colour") == "[navy, navy, navy]"
}

// The colour's only entry has this value, and then red from version 3 in conflict with it.
fn conflict_with_red(version: Version, operation: Operation) -> History {
  var history = History { schema: repriced_shop() }
  history.make(1, "colour", :set("white"))
  history.make(version, "colour", operation)
  history.make_at_once(3, "colour", :replace(1, "red"))
  history
}

test "settling a conflict keeps a converted value, again and again, until its own version does it" {
  var history = conflict_with_red(3, :replace(1, "cobalt"))
  for version in [1, 2, 1] {
    history.make(version, "colour", :set("blue"))
    expect history.kept() == "cobalt from v3"
    expect history.shown(3, "colour") == "[cobalt]"
    history.make_at_once(3, "colour", :replace(1, "red"))
  }

  history.make(4, "colour", :replace(1, "cobalt"))
  expect history.kept() is none and history.shown(4, "colour") == "[cobalt]"
}

test "a value that a step leaves alone is kept too" {
  (older, newer) = each(("blue", "navy"), ("cobalt", "cobalt"))
  var history = conflict_with_red(1, :set(older))
  history.make(3, "colour", :replace(1, newer))
  expect history.kept() == "{older} from v1"
  expect history.shown(1, "colour") == older
}

test "of conflicting values, the first that has the text and was converted is kept" {
  var history = History { schema: repriced_shop() }
  for (version, field, text) in [
    (2, "cents", "100"),
    (3, "dimes", "10"),
    (2, "cents", "200"),
    (1, "price", "1.00"),
  ] {
    stamp = Stamp { time: history.writes.size + 1, author: "v{version}" }
    request = Request { record: "mug", field, operation: :set(text) }
    write = write_of(make_write(history.schema, version, [], request, stamp))
    history.writes.push(write)
  }

  expect history.shown(1, "price") == "1.00 | 2.00 | 1.00 | 1.00"
  history.make(1, "price", :set("1.00"))
  expect history.kept() == "10 from v3"
  expect history.shown(1, "price") == "1.00"
}

fn History.delete(edit self, version: Version, newest: Version = shop_newest) {
  stamp = Stamp { time: @writes.size + 1, author: "v{version}" }
  @writes.push(make_delete(@schema, version, newest, @writes, "mug", stamp))
}

test "an old version's delete spares the fields and the entries that it can't see" {
  var history = three_tags()
  history.make(3, "name", :set("Mug"))
  history.make(3, "currency", :set("EUR"))
  history.delete(1)
  expect history.shown(3, "name") == "(unset)"
  expect history.shown(3, "tags") == "[gift, sale]"
  expect history.shown(3, "currency") == "EUR"
  expect view.is_listed(history.writes)

  history.delete(3)
  expect history.delete(each(1, 3)) fails :no_such_record
}

test "only the newest version's delete erases a removed field, even if its name is in use again" {
  var history = History {}
  history.make(1, "stock", :set("7"))
  history.make(shop_newest, "stock", :set("many"))
  history.delete(shop_newest, newest: shop_newest + 1)
  expect history.shown(1, "stock") == "7" and history.shown(shop_newest, "stock") == "(unset)"
  expect view.is_listed(history.writes)

  history.delete(each(1, shop_newest))
  expect history.shown(1, "stock") == "(unset)" and not view.is_listed(history.writes)
}

test "writing a deleted value's text again keeps nothing of that value" {
  var history = History { schema: repriced_shop() }
  history.make(3, "colour", :append("cobalt"))
  history.delete(1)
  history.make(1, "colour", :set("blue"))
  expect history.shown(3, "colour") == "[navy]"
}
