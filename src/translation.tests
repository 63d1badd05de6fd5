import random
import ./samples { ShopVersion, drawn_catalog, schema_of, shop, shop_newest }

test "a renamed field is followed in both directions" {
  expect translate(shop(), "tag", 1, shop_newest) == "tags"
  expect translate(shop(), "tags", shop_newest, 1) == "tag"
  expect translate(shop(), "tag", 1, 2) == "tag"
}

test "a field has no name before it's added, or after it's removed" {
  expect translate(shop(), "currency", 2, 1) is none
  expect translate(shop(), "stock", 3, 4) is none
}

test "a reused name is another field" {
  expect translate(shop(), "stock", 1, shop_newest) is none
  expect translate(shop(), "stock", shop_newest, 1) is none
  expect translate(shop(), "title", 1, shop_newest) == "name"
  expect translate(shop(), "title", shop_newest, 1) is none
}

test "two fields can trade names in one version" {
  schema = schema_of([
    [:add("a", none), :add("b", none)],
    [:rename("a", "spare"), :rename("b", "a"), :rename("spare", "b")],
  ])
  expect translate(schema, "a", 1, 2) == "b"
  expect translate(schema, "a", 2, 1) == "b"
}

test "a field only translates to one that the other layout has" {
  schema = shop()
  from: ShopVersion = each(1..=shop_newest)
  to: ShopVersion = each(1..=shop_newest)
  for field in schema.layout(from) {
    if translate(schema, field.name, from, to) is some(name) {
      expect schema.field(to, name) is not none
    }
  }
}

test "on any schema, a field translates to the one with the same meaning, or to none" (seed: u32) {
  var rng = random.new(seed)
  catalog = drawn_catalog(edit rng)
  for from in 1..=catalog.schema.version_count() {
    for to in 1..=catalog.schema.version_count() {
      for name, meaning in catalog.meanings[from - 1] {
        expected =
          catalog.meanings[to - 1].entry_list().first_where(entry => entry.value == meaning)
        expect translate(catalog.schema, name, from, to) == expected?.key
      }
    }
  }
}
