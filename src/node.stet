// The rules that each node follows.
import ./digest
import ./digests { Digests }
import ./journal { Journal, Summary, covers, is_backed_by }
import ./requests { Request, Response, make_delete, make_write }
import ./schema { Schema, Version }
import ./view { Record }
import ./writes {
  Stamp, Write, erase_within_fields, has_valid_entry, has_valid_erasures, have_valid_entries,
  is_in_author_order, reaches,
}

// Nodes keep announcing what they hold, and answer each other with what's missing. So any message
// may be lost, repeated or late.
pub type Message = summary(Summary) | missing(List<Write>)

pub type Reaction = nothing | reply(Message) | learned(List<Write>)

// A delete, and how many values its node still holds for the record.
pub data Deletion { write: Write, spared_count: Size }

// A node's disk has its version, and the first `saved_count` of its writes. The rest is in memory.
pub type Node {
  pub readonly name: Text,
  pub readonly schema: Frozen<Schema>,  // Every node can read all the declared steps.
  pub readonly version: Version,
  pub readonly journal: Journal,
  pub readonly saved_count: Size = 0,
  digests: Digests = Digests.new(),
}
  claim @digests.follow(@schema, @journal.writes)
  claim @saved_count <= @journal.writes.size
  // Nothing that a node does, and no crash, loses or changes a write that it has saved.
  claim every method { (old self).saved().is_prefix_of(@saved()) }
  claim every method { @name == old @name and identical(@schema, old @schema) }

pub fn Node.new(name: Str, take schema: Frozen<Schema>, version: Version) -> Node {
  claim result.name == name and identical(result.schema, schema) and result.journal.writes.size == 0

  Node { name, schema, version, journal: Journal.new() }
}

pub fn Node.records(self) -> List<Record> { @journal.records(@schema, @version) }

// Accepts a client's edit, without asking any other node, and saves before it responds.
pub fn Node.submit(edit self, request: Request) -> Response {
  proved require erase_within_fields(@journal.history(request.record), @schema)
  claim if requests.fits_layout(request, @schema, @version) { succeeds }
  claim if succeeds { (old self).is_due_response(request, result) }
  claim if succeeds { @has_saved(old @journal.writes + result.writes()) }
  claim if fails { identical(self, Node { ..old self, digests: @digests }) }

  digested = @digests.for_request(@schema, @journal, @version, request)
  response = make_write(@schema, @version, digested, request, @next_stamp())
  if response is :write(write) { @journal.add(write) }
  @save()
  response
}

// Accepts a delete, which is saved and sent like any other edit.
pub fn Node.delete(edit self, newest: Version, key: Str) -> Deletion {
  proved require erase_within_fields(@journal.history(key), @schema)
  claim succeeds == view.should_be_listed((old @journal).history(key))
  claim if succeeds { (old self).is_due_delete(newest, key, result.write) }
  claim if succeeds { @has_saved(old @journal.writes + [result.write]) }
  claim if succeeds { @has_spared(newest, key, result.spared_count) }
  claim if fails { identical(self, Node { ..old self, digests: @digests }) }

  digested = @digest(key)
  stamp = @next_stamp()
  spec history = @journal.history(key)
  proof digest.gives_same_delete(@schema, @version, newest, digested, history, key, stamp)
  write = make_delete(@schema, @version, newest, digested, key, stamp)
  @journal.add(write)
  @save()
  proof digest.delete_leaves_no_value(@schema, digested, history, write, @journal.history(key))
  Deletion { write, spared_count: @digests.count_values(@schema, @journal, key) }
}

// Returns the summary to send to the other nodes. It saves first, so the node will still hold all
// that the summary covers when a reply comes, even after a crash, and the reply leaves no gap.
pub fn Node.announce(edit self) -> Message {
  claim @saved() == old @journal.writes and identical(@journal, old @journal)
  claim result is :summary(summary)
    and is_backed_by(summary, @saved())
    and every write in @saved() { covers(summary, write.stamp) }

  @save()
  :summary(@journal.summary())
}

// New writes aren't saved at once, since other nodes can send them again after a crash.
pub fn Node.receive(edit self, message: Message) -> Reaction {
  claim @saved() == (old self).saved() and @version == old @version

  // A summary is answered with just the writes that it doesn't cover.
  claim if message is :summary(summary) {
    identical(self, old self) and match result {
      :nothing => every write in @journal.writes { covers(summary, write.stamp) }
      :reply(:missing(sent)) => @journal.is_missing_from(summary, sent)
      else => false
    }
  }

  // The node adds each write that's new to it, and nothing else.
  claim if message is :missing(sent) {
    result is not :reply(_)
      and (old @journal.writes).is_prefix_of(@journal.writes)
      and every write in @journal.writes { (old @journal.writes).has(write) or sent.has(write) }
  }

  claim if message is :missing(sent) and is_in_author_order(sent) {
    every write in sent {
      @journal.writes.has(write) or reaches(old @journal.writes, write.stamp)
    }
  }

  match message {
    :summary(summary) => {
      missing = @journal.missing_from(summary)
      if missing.is_empty() { :nothing } else { :reply(:missing(missing)) }
    }
    :missing(sent) => {
      var learned = List<Write>()
      for at, write in sent {
        invariant @journal.writes == old @journal.writes + learned
        invariant every added in learned { sent[..at].has(added) }

        // An author's writes come in order, so adding one never makes a later one look held.
        invariant if is_in_author_order(sent) {
          every done in sent[..at] {
            learned.has(done) or reaches(old @journal.writes, done.stamp)
          }
        }

        if @journal.has(write.stamp) { continue }
        @journal.add(write)
        learned.push(write)
      }

      if learned.is_empty() { :nothing } else { :learned(learned) }
    }
  }
}

// Upgrades or rolls back. The node shuts down cleanly first, and migrates nothing.
pub fn Node.deploy(edit self, version: Version) {
  claim @version == version and identical(@journal, old @journal)
  claim @saved() == @journal.writes

  @save()
  @version = version
}

// Loses all that was in memory, and leaves the node as it will be once it has read its disk.
pub fn Node.crash(edit self) {
  claim @has_saved((old self).saved()) and @version == old @version

  lost = @journal.truncate(@saved_count)
  @digests.forget(@schema, @journal, lost)
}

fn Node.save(edit self) { @saved_count = @journal.writes.size }

// Returns a few writes that read just as the record's history does. This only edits the cache.
pub fn Node.digest(edit self, key: Str) -> List<Write> {
  @digests.for_record(@schema, @journal, key)
}

fn Node.next_stamp(self) -> Stamp { Stamp { time: @journal.latest_time + 1, author: @name } }

// The rest of this file defines the terms that the claims use.

pub spec fn Node.saved(self) -> [Write] { @journal.writes.first_items(@saved_count) }

// It holds just these writes, and has saved them all.
pub spec fn Node.has_saved(self, writes: [Write]) -> Bool {
  @journal.writes == writes and @saved() == writes
}

// The node may give this response. `make_write` gives the same from the record's whole history,
// and doesn't refuse the request.
pub spec fn Node.is_due_response(self, request: Request, response: Response) -> Bool {
  history = @journal.history(request.record)
  stamp = @next_stamp()
  (if make_write(@schema, @version, history, request, stamp) fails { false })
    and (if make_write(@schema, @version, history, request, stamp) returns due { response == due })
    and @goes_by_what_is_shown(request, response)
    and if response is :write(write) { @is_due_write(request, write) }
}

// A request makes no edit just when it's a write-back of what the whole history shows. Otherwise it
// erases only values that the node was showing in the edited field.
spec fn Node.goes_by_what_is_shown(self, request: Request, response: Response) -> Bool {
  history = @journal.history(request.record)
  @version <= @schema.version_count()
    and @schema.field(@version, request.field) is some(field)
    and if view.read_field(@schema, @version, field, history) returns shown {
      is_write_back = requests.is_write_back(request.operation, field.shape, shown)
      match response {
        :write_back => is_write_back
        :write(write) => not is_write_back
          and every erased in write.replaces { requests.shows(shown, erased) }
      }
    }
}

// It's the edit that was asked for, and keeps the cluster's claims on its writes true.
spec fn Node.is_due_write(self, request: Request, write: Write) -> Bool {
  @is_next_write(write)
    and requests.is_write_for(request, write)
    and has_valid_erasures(write, @journal.writes, @schema)
    and if have_valid_entries(@journal.history(request.record), @schema) {
      has_valid_entry(write, @schema)
    }
}

// It's the delete that `make_delete` gives from the record's whole history.
pub spec fn Node.is_due_delete(self, newest: Version, key: Str, write: Write) -> Bool {
  history = @journal.history(key)
  @is_next_write(write)
    and requests.is_delete_of(key, write)
    and if make_delete(@schema, @version, newest, history, key, @next_stamp()) returns due {
      write == due
    }
}

// It's the node's own, in its own layout, and later than all that the node holds.
spec fn Node.is_next_write(self, write: Write) -> Bool {
  write.stamp == @next_stamp()
    and write.version == @version
    and every held in @journal.writes { held.stamp.time < write.stamp.time }
}

// After a delete, the record stays listed just when values are said to be spared, and never on the
// newest version.
pub spec fn Node.has_spared(self, newest: Version, key: Str, count: Size) -> Bool {
  view.should_be_listed(@journal.history(key)) == (count > 0) and (@version < newest or count == 0)
}
