// Sample data that the tests of several modules share.
import random { Rng }
import ./conversions { Conversion, Mapping, Pair, Places }
import ./node { Node }
import ./numbers
import ./requests { Operation, Request, Response }
import ./schema { Field, Schema, Step, Version }
import ./writes { Write }

pub fn schema_of(versions: [List<Step>]) -> Schema {
  var schema = Schema.new()
  for steps in versions {
    schema.start_version()
    for step in steps {
      schema.declare(step) catch _ { panic("a sample step is invalid") }
    }
  }

  schema
}

pub fn mapping(pairs: [(Str, Str)]) -> Conversion {
  :map(Frozen.of(Mapping(pairs.map(((older, newer)) => Pair { older, newer }))))
}

pub fn scaling(factor: Str, older_places: Places, newer_places: Places) -> Conversion {
  :scale(numbers.parse(factor) else panic("that isn't a number"), older_places, newer_places)
}

// A product record whose five versions use every kind of step that leaves values as they are.
pub fn shop() -> Schema {
  schema_of([
    [:add("title", none), :add("tag", none), :add("stock", none)],
    [:rename("title", "name"), :add("currency", "USD")],
    [:wrap("tag"), :rename("tag", "tags"), :set_default("stock", "0")],
    [:remove("stock"), :wrap("currency")],
    [:add("stock", "unknown"), :unwrap("tags"), :add("title", none)],
  ])
}

pub const shop_newest = 5
pub type ShopVersion = Int where 1 <= it <= shop_newest

pub fn shop_node(name: Str, version: Version) -> Node { Node(name, Frozen.of(shop()), version) }

// Dollars become cents and then dimes, and one colour splits into two.
pub fn repriced_shop() -> Schema {
  schema_of([
    [:add("price", "5.00"), :add("colour", none), :add("title", none)],
    [:convert("price", scaling("100", 2, 0)), :rename("price", "cents")],
    [
      :convert("colour", mapping([("blue", "navy"), ("blue", "cobalt")])),
      :wrap("colour"),
      :convert("cents", scaling("0.1", 0, 0)),
      :rename("cents", "dimes"),
    ],
    [:remove("dimes"), :add("dimes", none)],
  ])
}

pub fn request_for(record: Str, field: Str, operation: Operation) -> Request {
  Request { record, field, operation }
}

pub fn write_of(response: Response) -> Write {
  :write(write) = response else panic("that's no edit")
  write
}

// A schema, with a number for each field that stays the same whatever a version calls it.
pub data Catalog { schema: Schema, meanings: List<Map<Text, Int>>, changes: List<Change> = [] }

// A `map` or a `scale`, as the models see it.
pub data Change { meaning: Int, version: Version, rule: Rule }

pub type Rule = pairs(List<(Text, Text)>) | times(tenths: Int, older: Places, newer: Places)

// With so few values, pairs often share one, and a `map` often feeds a `scale`.
pub const sample_values: List<Text> = ["red", "blue", "1", "1.0", "-0.25", "012.5"]

pub fn Catalog.changes_between(self, meaning: Int, from: Version, to: Version) -> List<Change> {
  if from > to { return @changes_between(meaning, to, from).reversed() }
  @changes.filter(change => change.meaning == meaning and from < change.version <= to)
}

// What a value reads as in another version, worked out in plain integers.
pub fn Catalog.reading(self, meaning: Int, text: Str, from: Version, to: Version) -> Text {
  var current: Text = text
  for change in @changes_between(meaning, from, to) {
    current = match change.rule {
      :pairs(pairs) if from < to => pairs.first_where(pair => pair.0 == current)?.1 else current
      :pairs(pairs) => pairs.first_where(pair => pair.1 == current)?.0 else current
      :times(tenths, _, places) if from < to => times_fraction(current, tenths, 10, places)
      :times(tenths, places, _) => times_fraction(current, 10, tenths, places)
    }
  }

  current
}

fn times_fraction(text: Str, numerator: Int, denominator: Int, places: Places) -> Text {
  digits = text.replace(".", "").to_int() else return text
  divisor = denominator * 10.pow(text.cut('.').1?.size else 0)
  unit = 10.pow(places)
  units = (2 * digits.abs() * numerator * unit + divisor) / (2 * divisor)
  whole = "{if digits < 0 and units > 0 { "-" } else { "" }}{units / unit}"
  if places == 0 { whole } else { "{whole}.{(units % unit).zero_pad(places)}" }
}

pub fn Catalog.meaning_of(self, name: Str, version: Version) -> Int { @meanings[version - 1][name] }

pub fn Catalog.is_ever_a_list(self, name: Str, version: Version) -> Bool {
  meaning = @meaning_of(name, version)
  for other in 1..=@schema.version_count() {
    for field in @schema.layout(other) {
      if field.shape is :list and @meaning_of(field.name, other) == meaning { return true }
    }
  }

  false
}

pub fn shop_catalog() -> Catalog {
  meanings: List<Map<Text, Int>> = [
    Map.of_pairs([("title", 1), ("tag", 2), ("stock", 3)]),
    Map.of_pairs([("name", 1), ("tag", 2), ("stock", 3), ("currency", 4)]),
    Map.of_pairs([("name", 1), ("tags", 2), ("stock", 3), ("currency", 4)]),
    Map.of_pairs([("name", 1), ("tags", 2), ("currency", 4)]),
    Map.of_pairs([("name", 1), ("tags", 2), ("currency", 4), ("stock", 5), ("title", 6)]),
  ]
  Catalog { schema: shop(), meanings }
}

pub fn pick<T: Copy>(edit rng: Rng, items: [T]) -> T { items[rng.below(items.size)] }

// With so few names, they're often reused and traded.
const field_names: List<Text> = ["a", "b", "c", "d"]

// Draws up to six versions. One may have no steps, or no fields.
pub fn drawn_catalog(edit rng: Rng) -> Catalog {
  var catalog = Catalog { schema: Schema.new(), meanings: [] }, meanings = Map<Text, Int>()
  for version in 1..=rng.between(1, 6) {
    catalog.schema.start_version()
    for _ in 0..rng.below(6) {
      number = catalog.schema.declarations.size
      step = drawn_step(edit rng, catalog.schema.layout(version), "default {number}")
      catalog.schema.declare(step) catch _ { panic("a drawn step is invalid") }
      match step {
        :add(name, _) => meanings[name] = number
        :remove(name) => _ = meanings.swap_remove(name)
        :rename(from, to) => meanings[to] = meanings.swap_remove(from) else panic("no such field")
        :set_default(_, _) | :wrap(_) | :unwrap(_) | :convert(_, _) => {}
      }

      if rng.chance(0.5) and rng.choice(meanings.keys()) is some(name) {
        catalog.declare(name, Change {
          meaning: meanings[name],
          version,
          rule: drawn_rule(edit rng),
        })
      }
    }

    catalog.meanings.push(meanings)
  }

  catalog
}

fn Catalog.declare(edit self, name: Str, change: Change) {
  conversion = match change.rule {
    :pairs(pairs) => mapping(pairs.map(pair => (pair.0[..], pair.1[..])))
    :times(tenths, older, newer) => scaling("{tenths / 10}.{tenths % 10}", older, newer)
  }

  @schema.declare(:convert(name, conversion)) catch _ { panic("a drawn step is invalid") }
  @changes.push(change)
}

fn drawn_rule(edit rng: Rng) -> Rule {
  if rng.chance(0.5) {
    return :times(pick(edit rng, [3, 5, 10, 25]), rng.below(3), rng.below(3))
  }

  var pairs = List<(Text, Text)>()
  for _ in 0..rng.between(1, 5) {
    older = pick(edit rng, sample_values)
    pairs.push((older, pick(edit rng, sample_values)))
  }

  :pairs(pairs)
}

// Returns a step that fits the layout.
fn drawn_step(edit rng: Rng, layout: [Field], default: Str) -> Step {
  unused = field_names.filter(name => layout.all(field => field.name != name))
  var steps = List<Step>()
  if rng.choice(unused) is some(name) {
    steps.extend([:add(name, none), :add(name, default)])
    if rng.choice(layout) is some(field) {
      steps.extend([:rename(field.name, name), :rename(field.name, name)])
    }
  }

  if rng.choice(layout) is some(field) {
    reshape: Step = if field.shape is :single { :wrap(field.name) } else { :unwrap(field.name) }
    steps.extend([:remove(field.name), :set_default(field.name, default), reshape, reshape])
  }

  pick(edit rng, steps)
}
