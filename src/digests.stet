// A node's cache of digests. It reads the journal when it's asked, so a record that the node only
// receives and passes on costs nothing here.
import ./digest { Digest, is_digest_of, is_drawn_from }
import ./journal { Journal }
import ./requests { Request }
import ./schema { Schema, Version }
import ./view { has_value_left, read_field }
import ./writes { Write, erase_within_fields }

pub type Digests { by_record: Map<Text, Digest> = Map() }

// Each digest has taken in the start of its record's history among these writes.
pub spec fn Digests.follow(self, schema: Schema, writes: [Write]) -> Bool {
  every key, digest in @by_record {
    digest.leads_to(schema, writes.filter(write => write.record == key))
  }
}

pub fn Digests.new() -> Digests { Digests {} }

// Returns the writes that a request depends on. An append doesn't depend on any.
pub fn Digests.for_request(
  edit self,
  schema: Schema,
  journal: Journal,
  version: Version,
  request: Request,
) -> List<Write> {
  spec whole = journal.history(request.record)

  proved require @follow(schema, journal.writes), erase_within_fields(whole, schema)
  claim @follow(schema, journal.writes) and is_drawn_from(result, whole)
  claim if request.operation is not :append(_)
      and schema.field(version, request.field) is some(field) {
    read_field(schema, version, field, result) == read_field(schema, version, field, whole)
  }

  history = journal.history(request.record)
  if history.is_empty() or request.operation is :append(_) { return [] }
  field = schema.field(version, request.field) else return []
  digested = @by_record.get_or_insert(request.record, Digest.new())
    .writes_to(schema, history, :field(field.origin))
  proof digest.reads_alike(schema, version, field, digested, history)
  digested
}

// Returns a few writes that read just as the record's history does, however long that is.
pub fn Digests.for_record(edit self, schema: Schema, journal: Journal, key: Str) -> List<Write> {
  proved require @follow(schema, journal.writes)
  claim @follow(schema, journal.writes) and is_digest_of(result, journal.history(key), schema)

  history = journal.history(key)
  if history.is_empty() { return [] }
  @by_record.get_or_insert(key, Digest.new()).record_writes(schema, history)
}

// Counts the record's values that haven't been erased.
pub fn Digests.count_values(edit self, schema: Schema, journal: Journal, key: Str) -> Size {
  spec history = journal.history(key)

  proved require @follow(schema, journal.writes)
  claim @follow(schema, journal.writes)
  claim (result > 0) == any write in history { has_value_left(write, history) }

  digested = @for_record(schema, journal, key)
  proof digest.has_same_values_left(schema, digested, history)
  view.stamps_left(digested).size
}

// Drops each digest that took in one of the writes that the journal has just lost. A refused edit
// saves nothing, so it may have read writes that a crash then loses.
pub fn Digests.forget(edit self, schema: Schema, journal: Journal, lost: [Write]) {
  proved require @follow(schema, journal.writes + lost)
  claim @follow(schema, journal.writes)

  for done, write in lost {
    invariant every key, digest in @by_record {
      identical((old @by_record).get(key), digest)
        and (digest.count <= journal.history(key).size
          or every other in lost[..done] { other.record != key })
    }

    key = write.record
    if @by_record.get(key) is some(digest) and digest.count > journal.history(key).size {
      _ = @by_record.swap_remove(key)
    }
  }

  prove every key, digest in @by_record { digest.taken.is_prefix_of(journal.history(key)) } by {
    prove (journal.writes + lost).filter(write => write.record == key)
      == journal.history(key) + lost.filter(write => write.record == key)
    prove digest.taken.is_prefix_of(
      journal.history(key) + lost.filter(write => write.record == key)
    )
    prove digest.count <= journal.history(key).size
  }
}
