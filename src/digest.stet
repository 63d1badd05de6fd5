// A record's digest has just those of its writes that still matter. Every version reads it as it
// does the whole history, so an edit needn't read the rest.
part proofs/digest

import ./requests { make_delete, shows }
import ./schema { Field, Schema, Version }
import ./view {
  Reader, Value, deletes_in, has_value_left, is_erased, is_write_to, read_field, should_be_listed,
  survives,
}
import ./writes { Kind, Stamp, Target, Write, erase_within_fields, has_distinct_stamps, target_of }

pub type Digest {
  pub readonly count: Size = 0,  // How many of the record's writes it has taken in.
  pub readonly taken: ProofOnly<List<Write>> = proof_only([]),
  erased: Set<Stamp> = Set(),
  // Positions in the record's history. Each list has the writes whose values are left, and always
  // its first, which shows that the field has been edited or the record deleted. The others are
  // dropped when the list is next read.
  positions: Map<Target, List<Size>> = Map(),
}
  claim @count == @taken.size
  claim every stamp: Stamp { @erased.has(stamp) == is_erased(stamp, @taken) }

// Its positions are sorted into the fields of this schema.
pub spec fn Digest.fits(self, schema: Schema) -> Bool {
  are_positions_in(@positions, @taken, schema)
}

spec fn are_positions_in(
  by_target: Map<Target, List<Size>>,
  taken: [Write],
  schema: Schema,
) -> Bool {
  (every target, positions in by_target {
    positions.size > 0
      and positions.strictly_sorted((a, b) => a < b)
      and every at in positions { at < taken.size and target_of(taken[at], schema) == target }
  })
    and every at, write in taken {
      target_of(write, schema) is some(target)
        and by_target.get(target) is some(positions)
        and (positions.has(at) or not has_value_left(write, taken))
    }
}

// It can go on to take in the rest of this history.
pub spec fn Digest.leads_to(self, schema: Schema, history: [Write]) -> Bool {
  @fits(schema) and @taken.is_prefix_of(history)
}

// Each write is one of the history's, and has been emptied unless its value is left.
pub spec fn is_drawn_from(digested: [Write], history: [Write]) -> Bool {
  every write in digested {
    any source in history {
      write == if has_value_left(source, history) { source } else { emptied(source) }
    }
  }
}

// It has each value that's left in this target, and some write to it if the history has one.
pub spec fn covers_target(
  digested: [Write],
  history: [Write],
  schema: Schema,
  target: Target,
) -> Bool {
  every write in history {
    if target_of(write, schema) == target {
      (digested.has(write) or not has_value_left(write, history))
        and any other in digested { target_of(other, schema) == target }
    }
  }
}

pub spec fn is_digest_of(digested: [Write], history: [Write], schema: Schema) -> Bool {
  is_drawn_from(digested, history)
    and (every write in history { target_of(write, schema) is not none })
    and every target: Target { covers_target(digested, history, schema, target) }
}

pub fn Digest.new() -> Digest {
  claim result.taken.size == 0 and every schema: Schema { result.fits(schema) }

  Digest {}
}

// Returns a few writes that every version reads this target from just as it does from `history`.
// That has to begin with the writes that the digest was given before.
pub fn Digest.writes_to(
  edit self,
  schema: Schema,
  history: [Write],
  target: Target,
) -> List<Write> {
  claim if (old self).leads_to(schema, history) { @fits(schema) and @taken == history }
  claim if (old self).leads_to(schema, history) { is_drawn_from(result, history) }
  claim if (old self).leads_to(schema, history) { covers_target(result, history, schema, target) }
  claim if (old self).leads_to(schema, history) and has_distinct_stamps(history) {
    has_distinct_stamps(result)
  }

  @catch_up(schema, history)
  edit positions = @positions.get(target) else return []
  first = positions[0]
  positions.retain(at => at == first or is_left(history[at], @erased))
  positions.map(at => if is_left(history[at], @erased) {
    history[at]
  } else {
    emptied(history[at])
  })
}

// The same for all of the record's fields, and for whether it's listed.
pub fn Digest.record_writes(edit self, schema: Schema, history: [Write]) -> List<Write> {
  claim if (old self).leads_to(schema, history) {
    @fits(schema) and @taken == history and is_digest_of(result, history, schema)
  }

  @catch_up(schema, history)
  targets = @positions.keys()
  var writes = List<Write>()
  for done, target in targets {
    invariant if (old self).leads_to(schema, history) {
      @fits(schema)
        and @taken == history
        and is_drawn_from(writes, history)
        and every covered in targets[..done] { covers_target(writes, history, schema, covered) }
    }

    writes += @writes_to(schema, history, target)
  }

  writes
}

fn Digest.catch_up(edit self, schema: Schema, history: [Write]) {
  claim if (old self).leads_to(schema, history) { @fits(schema) and @taken == history }

  while @count < history.size { @add(schema, history[@count]) }
}

fn Digest.add(edit self, schema: Schema, write: Write) {
  claim @taken == old @taken + [write]
  claim if (old self).fits(schema) { @fits(schema) }

  @erased.extend(write.replaces)
  @positions.get_or_insert(write.target(schema), []).push(@count)
  @count += 1
  @taken = proof_only(@taken + [write])
}

fn is_left(write: Write, erased: Set<Stamp>) -> Bool {
  write.value() is not none and not erased.has(write.stamp)
}

// This still counts as an edit to its field, or as a delete, but it writes and erases nothing.
fn emptied(write: Write) -> Write {
  kind: Kind = match write.kind {
    :field(name, _) => :field(name, none)
    :delete => :delete
  }

  Write { ..write, kind, replaces: [] }
}
