import ./samples { mapping, scaling, schema_of, shop }

test "each version has the layout that its steps lead to" {
  schema = shop()
  expect schema.version_count() == 5
  expect schema.layout(1).map(field => field.name) == ["title", "tag", "stock"]
  expect schema.layout(3) == [
    Field { origin: 0, name: "name" },
    Field { origin: 1, name: "tags", shape: :list },
    Field { origin: 2, name: "stock", default: "0" },
    Field { origin: 4, name: "currency", default: "USD" },
  ]
  expect schema.layout(5) == [
    Field { origin: 0, name: "name" },
    Field { origin: 1, name: "tags" },
    Field { origin: 4, name: "currency", shape: :list, default: "USD" },
    Field { origin: 10, name: "stock", default: "unknown" },
    Field { origin: 12, name: "title" },
  ]
}

test "a step that doesn't fit the layout is refused, and changes nothing" {
  var schema = shop()
  expect schema.declare(:add("name", none)) fails :name_taken("name")
  expect schema.declare(:rename("title", "name")) fails :name_taken("name")
  expect schema.declare(:rename("tag", "label")) fails :no_such_field("tag")
  expect schema.declare(:remove("tag")) fails :no_such_field("tag")
  expect schema.declare(:set_default("tag", "new")) fails :no_such_field("tag")
  expect schema.declare(:wrap("currency")) fails :already_a_list("currency")
  expect schema.declare(:unwrap("name")) fails :not_a_list("name")
  expect schema.declare(:convert("tag", scaling("2", 0, 0))) fails :no_such_field("tag")
  expect schema == shop()
}

test "a default goes through the steps that are declared after it, even in its own version" {
  double = Step.convert("size", scaling("2", 0, 0))
  schema = schema_of([
    [:add("size", "1"), double],
    [double, double],
    [double, :set_default("size", "3")],
    [:convert("size", mapping([("3", "large")])), double],
  ])
  for version, default in ["2", "8", "3", "large"] {
    expect schema.field(version + 1, "size")?.default == default
  }
}

test "a step needs a version to belong to" {
  var schema = Schema.new()
  expect schema.declare(:add("title", none)) fails :no_version
}
