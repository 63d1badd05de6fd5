part of replication

// No two edits that a cluster accepts share a stamp.
pub proof fn stamps_identify_writes(accepted: [Write], write: Write, other: Write) {
  require is_in_author_order(accepted), accepted.has(write), accepted.has(other)
  claim write.stamp != other.stamp or write == other
}

// This is why `Journal.has` can go by an author's latest time.
pub proof fn reached_writes_are_held(accepted: [Write], held: [Write]) {
  require is_in_author_order(accepted), has_no_gaps(accepted, held)
  claim every write in accepted { reaches(held, write.stamp) == held.has(write) }
}

pub proof fn crash_leaves_no_gap(accepted: [Write], node: Node) {
  require has_no_gaps(accepted, node.journal.writes)
  claim has_no_gaps(accepted, node.saved())
}

pub proof fn reply_continues(
  accepted: [Write],
  saved: [Write],
  summary: Summary,
  held: [Write],
  sent: [Write],
) {
  require is_in_author_order(accepted), has_no_gaps(accepted, saved), has_no_gaps(accepted, held)
  require is_backed_by(summary, saved), is_in_author_order(sent)
  require every write in sent { held.has(write) }
  require every write in held { covers(summary, write.stamp) or sent.has(write) }
  claim continues(accepted, saved, sent)
}

pub proof fn learning_leaves_no_gap(
  accepted: [Write],
  saved: [Write],
  before: [Write],
  sent: [Write],
  after: [Write],
) {
  require is_in_author_order(accepted),
    has_no_gaps(accepted, before),
    continues(accepted, saved, sent)
  require saved.is_prefix_of(before), before.is_prefix_of(after)
  require every write in after { before.has(write) or sent.has(write) }
  require every write in sent { after.has(write) or reaches(before, write.stamp) }
  claim has_no_gaps(accepted, after)
}

pub proof fn messages_stay_safe(
  envelopes: [Envelope],
  accepted: [Write],
  before: Map<Text, Node>,
  after: Map<Text, Node>,
) {
  require are_safe(envelopes, accepted, before), keeps_saved(before, after)
  claim are_safe(envelopes, accepted, after)
}

// Only this node differs, and it still has its name and all that it had saved.
pub spec fn is_step_of(name: Str, before: Map<Text, Node>, after: Map<Text, Node>) -> Bool {
  before.get(name) is some(was)
    and after.get(name) is some(node)
    and node.name == was.name
    and was.saved().is_prefix_of(node.saved())
    and every other: Text {
      other == name or identical(after.get(other), before.get(other))
    }
}

pub proof fn step_keeps_replication(
  accepted: [Write],
  envelopes: [Envelope],
  name: Str,
  before: Map<Text, Node>,
  after: Map<Text, Node>,
) {
  require is_replicated(accepted, before), are_safe(envelopes, accepted, before)
  require is_step_of(name, before, after), has_no_gaps(accepted, after[name].journal.writes)
  claim is_replicated(accepted, after)
    and are_safe(envelopes, accepted, after)
    and keeps_saved(before, after)

  messages_stay_safe(envelopes, accepted, before, after)
}

pub proof fn write_keeps_replication(
  accepted: [Write],
  envelopes: [Envelope],
  write: Write,
  before: Map<Text, Node>,
  after: Map<Text, Node>,
) {
  spec name = write.stamp.author

  require is_replicated(accepted, before), are_safe(envelopes, accepted, before)
  require is_step_of(name, before, after)
  require after[name].journal.writes == before[name].journal.writes + [write],
    after[name].saved() == after[name].journal.writes
  require write.stamp.time > 0,
    every held in before[name].journal.writes { held.stamp.time < write.stamp.time }

  claim is_replicated(accepted + [write], after)
    and are_safe(envelopes, accepted + [write], after)
    and keeps_saved(before, after)

  // The new stamp is its author's latest, since an author never loses its own writes.
  prove every earlier in accepted {
    if earlier.stamp.author == name { earlier.stamp.time < write.stamp.time }
  }

  // So no message that's in flight has skipped it.
  messages_stay_safe(envelopes, accepted, before, after)

  // Nor has any node.
  prove has_no_gaps(accepted + [write], after[name].journal.writes)
  prove every other, node in after { has_no_gaps(accepted + [write], node.journal.writes) } by {
    if other != name { prove has_no_gaps(accepted, node.journal.writes) }
  }
}

// This is why `Cluster.is_settled` can compare summaries.
pub proof fn summaries_tell_journals_apart(accepted: [Write], ours: Journal, theirs: Journal) {
  require is_in_author_order(accepted),
    has_no_gaps(accepted, ours.writes),
    has_no_gaps(accepted, theirs.writes)
  claim (ours.summary() == theirs.summary()) == has_same_writes(ours.writes, theirs.writes)

  if ours.summary() == theirs.summary() {
    covered_writes_are_held(accepted, ours.summary(), ours.writes)
    covered_writes_are_held(accepted, theirs.summary(), theirs.writes)
  }

  if has_same_writes(ours.writes, theirs.writes) {
    prove every author, time in ours.summary() { theirs.summary().get(author) == time }
    prove every author, time in theirs.summary() { ours.summary().get(author) == time }
  }
}

pub proof fn covered_writes_are_held(accepted: [Write], summary: Summary, held: [Write]) {
  require is_in_author_order(accepted), has_no_gaps(accepted, held), is_backed_by(summary, held)
  claim every write in accepted {
    if covers(summary, write.stamp) { held.has(write) }
  }
}

pub proof fn nodes_erase_within_fields(accepted: [Write], nodes: Map<Text, Node>, schema: Schema) {
  require is_replicated(accepted, nodes), have_valid_erasures(accepted, schema)
  claim every _, node in nodes {
    every key: Text { erase_within_fields(node.journal.history(key), schema) }
  }

  prove erase_within_fields(accepted, schema)
}
