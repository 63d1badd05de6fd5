import random
import ./display
import ./samples { ShopVersion, repriced_shop, shop, shop_newest }
import ./writes { Written }

fn stamp(time: Size) -> Stamp { Stamp { time, author: "east" } }

// The text goes in this entry, or else in the base entry.
fn set(time: Size, version: Version, field: Str, text: Text?, entry: EntryId? = none) -> Write {
  value = text.map(typed => Written { entry: entry else base_entry(), text: typed })
  Write { stamp: stamp(time), version, record: "mug", kind: :field(field, value), replaces: [] }
}

fn appended_tag(time: Size, value: Str) -> Write { set(time, 3, "tags", value, stamp(time)) }

fn shown(version: Version, history: [Write]) -> Text {
  display.record_text(read_record(shop(), version, "mug", history))
}

test "each version shows the same writes in its own layout" {
  history = [set(1, 1, "title", "Blue mug"), set(2, 1, "tag", "home"), appended_tag(3, "gift")]
  expect shown(1, history) == "mug: title = 'Blue mug', tag = home, stock = (unset)"
  expect shown(3, history)
    == "mug: name = 'Blue mug', tags = [home, gift], stock = 0 (default), currency = USD (default)"
  expect shown(4, history)
    == "mug: name = 'Blue mug', tags = [home, gift], currency = [USD] (default)"
}

test "a default gives way to a write from before it was declared, even an empty one" {
  expect shown(3, [set(1, 1, "stock", "7")]).contains("stock = 7,")
  expect shown(3, [set(1, 1, "stock", "")]).contains("stock = '',")
  expect shown(3, [set(1, 1, "stock", none)]).contains("stock = (unset),")
}

test "a field that's added again doesn't get the removed field's values" {
  expect shown(shop_newest, [set(1, 1, "stock", "7")]).contains("stock = unknown (default)")
}

test "conflicting values are all shown, latest first, until a write replaces them" {
  conflict: List<Write> = [set(1, 1, "title", "Cup"), set(2, 2, "name", "Mug")]
  expect shown(1, conflict).contains("title = Mug | Cup,")

  choice = Write { ..set(3, 1, "title", "Beaker"), replaces: [stamp(1), stamp(2)] }
  expect shown(1, conflict + [choice]).contains("title = Beaker,")
}

test "the order in which writes arrived doesn't matter, even when their times tie" (
  seed: u32,
  version: ShopVersion,
) {
  tie = Stamp { time: 3, author: "west" }
  history: List<Write> = [
    set(1, 1, "tag", "home"),
    Write { ..set(2, 3, "tags", "kitchen"), replaces: [stamp(1)] },
    Write { ..set(2, 1, "tag", "office"), stamp: Stamp { time: 2, author: "west" } },
    appended_tag(3, "gift"),
    Write { ..set(3, 3, "tags", "sale", entry: tie), stamp: tie },
  ]
  var shuffled = copy history, rng = random.new(seed)
  rng.shuffle(edit shuffled)
  expect shown(version, shuffled) == shown(version, history)
  expect shown(3, shuffled).contains("tags = [kitchen | office, gift, sale]")
}

fn delete(time: Size, erased: [Size]) -> Write {
  Write {
    stamp: stamp(time),
    version: 1,
    record: "mug",
    kind: :delete,
    replaces: erased.map(stamp),
  }
}

test "a delete erases the values that it names, in any version, and leaves defaults alone" {
  history = [
    set(1, 1, "title", "Mug"),
    set(2, 1, "stock", "7"),
    appended_tag(3, "gift"),
    appended_tag(4, "sale"),
    delete(5, [1, 2, 3]),
  ]
  expect shown(1, history) == "mug: title = (unset), tag = sale, stock = (unset)"
  expect shown(3, history)
    == "mug: name = (unset), tags = [sale], stock = (unset), currency = USD (default)"
}

test "deleting a value doesn't bring back the one that it replaced" {
  later = Write { ..set(2, 1, "title", "Cup"), replaces: [stamp(1)] }
  expect shown(1, [set(1, 1, "title", "Mug"), later, delete(3, [2])]).contains("title = (unset),")
}

test "a deleted record is listed just while it has a written value" {
  cleared = set(1, 1, "tag", none)
  expect not is_listed([]) and is_listed([cleared])

  var history: List<Write> = [cleared, set(2, 1, "title", "Mug"), delete(3, [2])]
  expect not is_listed(history)
  history.push(set(4, 1, "stock", none))
  expect not is_listed(history)
  history.push(set(5, 2, "currency", ""))
  expect is_listed(history)
  history.push(Write { ..set(6, 2, "currency", none), replaces: [stamp(5)] })
  expect not is_listed(history)
}

fn repriced(version: Version, history: [Write]) -> Text {
  display.record_text(read_record(repriced_shop(), version, "mug", history))
}

test "a value goes through its own field's steps, under any name, and is rounded at each" {
  history = [set(1, 1, "price", "0.145"), set(2, 1, "title", "7"), set(3, 1, "colour", "blue")]
  expect repriced(1, history) == "mug: price = 0.145, colour = blue, title = 7"
  expect repriced(2, history) == "mug: cents = 15, colour = blue, title = 7"
  expect repriced(3, history) == "mug: dimes = 2, colour = [navy], title = 7"
  expect repriced(1, [set(1, 3, "dimes", "1.25")]).contains("price = 0.13,")
}

test "each entry and each conflicting value is converted, and all are shown" {
  history = [
    set(1, 3, "colour", "navy"),
    set(2, 3, "colour", "cobalt"),
    set(3, 2, "colour", "blue", entry: stamp(3)),
  ]
  expect repriced(1, history).contains("colour = blue | blue,")
  expect repriced(3, history).contains("colour = [cobalt | navy, navy],")
}
