// What's always true of a cluster's nodes and messages, given all the writes that it has accepted.
// It's what lets a summary stand for a whole journal. This module is only for proofs.
part proofs/replication

import ./journal { Journal, Summary, covers, is_backed_by }
import ./network { Envelope }
import ./node { Node }
import ./schema { Schema }
import ./writes {
  Stamp, Write, erase_within_fields, have_valid_erasures, has_same_writes, is_in_author_order,
  reaches,
}

// No two accepted writes share a stamp, and each is on its author's disk. No node has a gap.
pub spec fn is_replicated(accepted: [Write], nodes: Map<Text, Node>) -> Bool {
  is_in_author_order(accepted)
    and (every write in accepted {
      nodes.get(write.stamp.author) is some(author) and author.saved().has(write)
    })
    and every name, node in nodes {
      node.name == name and has_no_gaps(accepted, node.journal.writes)
    }
}

// Each write that's held was accepted just as it is, and its author's earlier ones are held too.
pub spec fn has_no_gaps(accepted: [Write], held: [Write]) -> Bool {
  every write in held {
    accepted.has(write) and every earlier in accepted {
      if precedes(earlier.stamp, write.stamp) { held.has(earlier) }
    }
  }
}

spec fn precedes(earlier: Stamp, later: Stamp) -> Bool {
  earlier.author == later.author and earlier.time < later.time
}

// These messages leave no gap, however late they arrive. That only depends on what nodes have
// saved, so a crash can't make it false.
pub spec fn are_safe(envelopes: [Envelope], accepted: [Write], nodes: Map<Text, Node>) -> Bool {
  every envelope in envelopes { is_safe(envelope, accepted, nodes) }
}

pub spec fn is_safe(envelope: Envelope, accepted: [Write], nodes: Map<Text, Node>) -> Bool {
  match envelope.message {
    :summary(summary) =>
      nodes.get(envelope.from) is some(sender) and is_backed_by(summary, sender.saved())
    :missing(sent) =>
      nodes.get(envelope.to) is some(receiver) and continues(accepted, receiver.saved(), sent)
  }
}

// The writes that are sent go on from those that are held, in order and without a gap.
pub spec fn continues(accepted: [Write], held: [Write], sent: [Write]) -> Bool {
  is_in_author_order(sent) and every write in sent {
    accepted.has(write) and every earlier in accepted {
      if precedes(earlier.stamp, write.stamp) { held.has(earlier) or sent.has(earlier) }
    }
  }
}

// Every node is still there, with all that it had saved.
pub spec fn keeps_saved(before: Map<Text, Node>, after: Map<Text, Node>) -> Bool {
  every name, node in before {
    after.get(name) is some(later) and node.saved().is_prefix_of(later.saved())
  }
}
