import random
import ./random_runs { for_random_actions, mixed_cluster }
import ./samples { drawn_catalog }
import ./simulation
import ./view

// Returns the writes that three nodes make to one record, with deletes, in a random run.
fn drawn_history(edit rng: random.Rng, schema: Schema) -> List<Write> {
  var cluster = mixed_cluster(edit rng, schema)
  seed = rng.below(1_000_000)
  for_random_actions(edit cluster, seed, 100, (edit running, drawn) => {
    var action = copy drawn
    if edit action is :at(_, :submit(request)) { request.record = "mug" }
    _ = simulation.perform(edit running, action)
    if action is :at(name, _) and rng.chance(0.1) {
      _ = simulation.perform(edit running, :at(name, :delete("mug", schema.version_count())))
    }
  })

  _ = simulation.finish(edit cluster)
  cluster.nodes["east"].journal.writes
}

test "a digest reads like the whole history, in whatever order its writes came" (seed: u32) {
  var rng = random.new(seed)
  schema = drawn_catalog(edit rng).schema
  var writes = drawn_history(edit rng, schema), digest = Digest.new()
  if rng.chance(0.5) { rng.shuffle(edit writes) }
  for count in 0..=writes.size {
    history = writes[..count]
    version = rng.between(1, schema.version_count())
    if rng.choice(schema.layout(version)) is some(field) {
      digested = digest.writes_to(schema, history, :field(field.origin))
      expect view.read_field(schema, version, field, digested)
        == view.read_field(schema, version, field, history)
    }

    if rng.chance(0.3) {
      digested = digest.record_writes(schema, history)
      expect view.is_listed(digested) == view.is_listed(history)
      expect view.stamps_left(digested).sorted() == view.stamps_left(history).sorted()
      expect view.read_record(schema, version, "mug", digested)
        == view.read_record(schema, version, "mug", history)
    }
  }
}
