// Sample data that the tests of several modules share.
import ./schema { Schema, Step }

pub fn schema_of(versions: [List<Step>]) -> Schema {
  var schema = Schema.new()
  for steps in versions {
    schema.start_version()
    for step in steps {
      schema.declare(step) catch _ { panic("a sample step is invalid") }
    }
  }

  schema
}

// A product record whose five versions use every kind of step.
pub fn shop() -> Schema {
  schema_of([
    [:add("title", none), :add("tag", none), :add("stock", none)],
    [:rename("title", "name"), :add("currency", "USD")],
    [:wrap("tag"), :rename("tag", "tags"), :set_default("stock", "0")],
    [:remove("stock"), :wrap("currency")],
    [:add("stock", "unknown"), :unwrap("tags"), :add("title", none)],
  ])
}

pub type ShopVersion = Int where 1 <= it <= 5
