// The rules that each node follows.
import ./digests { Digests }
import ./journal { Journal, Summary, covers, is_backed_by }
import ./requests { Request, Response }
import ./schema { Schema, Version }
import ./view { Record }
import ./writes {
  Stamp, Write, erase_within_fields, has_valid_entry, has_valid_erasures, have_valid_entries,
  is_in_author_order, reaches,
}
import ./digest

// Nodes keep announcing what they hold, and answer each other with what's missing. So any message
// may be lost, repeated or late.
pub type Message = summary(Summary) | missing(List<Write>)

pub type Reaction = nothing | reply(Message) | learned(List<Write>)

// A delete, and how many values its node still holds for the record.
pub data Deletion { write: Write, spared_count: Size }

// A node's disk has its version, and the first `saved_count` of its writes. The rest is in memory.
pub type Node {
  pub readonly name: Text,
  pub readonly schema: Frozen<Schema>,  // Every node can read all the declared steps.
  pub readonly version: Version,
  pub readonly journal: Journal,
  pub readonly saved_count: Size = 0,
  digests: Digests = Digests.new(),
}
  claim @digests.follow(@schema, @journal.writes)
  claim @saved_count <= @journal.writes.size
  // Nothing that a node does, and no crash, loses or changes a write that it has saved.
  claim every method { (old self).saved().is_prefix_of(@saved()) }
  claim every method { @name == old @name and identical(@schema, old @schema) }

pub spec fn Node.saved(self) -> [Write] { @journal.writes.first_items(@saved_count) }

pub fn Node.new(name: Str, take schema: Frozen<Schema>, version: Version) -> Node {
  claim result.name == name and identical(result.schema, schema) and result.journal.writes.size == 0

  Node { name, schema, version, journal: Journal.new() }
}

pub fn Node.records(self) -> List<Record> { @journal.records(@schema, @version) }

// Accepts a client's edit, without asking any other node.
pub fn Node.submit(edit self, request: Request) -> Response {
  spec history = (old @journal).history(request.record)

  proved require erase_within_fields(@journal.history(request.record), @schema)

  // All that the node holds is saved before it answers, and a write is later than all that it held.
  claim if succeeds { @journal.writes == @saved() }
  claim if succeeds and result is :write_back { @journal.writes == old @journal.writes }
  claim if succeeds and result is :write(write) {
    @journal.writes == old @journal.writes + [write]
      and write.stamp == (old self).next_stamp()
      and every held in old @journal.writes { held.stamp.time < write.stamp.time }
  }

  claim if requests.fits_layout(request, @schema, @version) { succeeds }
  claim if fails { identical(self, Node { ..old self, digests: @digests }) }

  claim if succeeds { (old self).is_due_write(request, result) }
  claim if succeeds {
    (old self).skips_just_write_backs(request, result is :write_back)
  }

  // It erases only values that this node was showing in the edited field.
  claim if succeeds and result is :write(write) {
    @schema.field(@version, request.field) is some(field)
      and if view.read_field(@schema, @version, field, history) returns shown {
        every erased in write.replaces { requests.shows(shown, erased) }
      }
  }

  // It's the edit that was asked for, and keeps the cluster's claims on its writes true.
  claim if succeeds and result is :write(write) {
    write.version == @version
      and requests.is_write_for(request, write)
      and has_valid_erasures(write, old @journal.writes, @schema)
      and (has_valid_entry(write, @schema) or not have_valid_entries(history, @schema))
  }

  digested = @digests.for_request(@schema, @journal, @version, request)
  response = requests.make_write(@schema, @version, digested, request, @next_stamp())
  if response is :write(write) { @journal.add(write) }
  @save()
  response
}

// A request makes no edit just when it's a write-back of what the whole history shows.
pub spec fn Node.skips_just_write_backs(self, request: Request, is_skipped: Bool) -> Bool {
  if @version <= @schema.version_count()
      and @schema.field(@version, request.field) is some(field)
      and view.read_field(
        @schema,
        @version,
        field,
        @journal.history(request.record),
      ) returns shown {
    is_skipped == requests.is_write_back(request.operation, field.shape, shown)
  }
}

// Accepts a delete, which is saved and sent like any other edit.
pub fn Node.delete(edit self, newest: Version, key: Str) -> Deletion {
  proved require erase_within_fields(@journal.history(key), @schema)
  claim succeeds == view.should_be_listed((old @journal).history(key))
  claim if fails { identical(self, Node { ..old self, digests: @digests }) }
  claim if succeeds {
    @saved() == old @journal.writes + [result.write] and @journal.writes == @saved()
  }

  claim if succeeds {
    every held in old @journal.writes { held.stamp.time < result.write.stamp.time }
  }

  claim if succeeds {
    requests.is_delete_of(key, result.write)
      and result.write.version == @version
      and result.write.stamp == (old self).next_stamp()
  }

  claim if succeeds { (old self).is_due_delete(newest, key, result.write) }

  // The record stays listed just when values are said to be spared, and never on the newest
  // version.
  claim if succeeds {
    view.should_be_listed(@journal.history(key)) == (result.spared_count > 0)
  }

  claim if succeeds and @version >= newest { result.spared_count == 0 }

  digested = @digest(key)
  stamp = @next_stamp()
  spec history = @journal.history(key)
  proof digest.gives_same_delete(@schema, @version, newest, digested, history, key, stamp)
  write = requests.make_delete(@schema, @version, newest, digested, key, stamp)
  @journal.add(write)
  @save()
  prove @journal.history(key) == history + [write]
  proof digest.delete_leaves_no_value(@schema, digested, history, write, @journal.history(key))
  Deletion { write, spared_count: @digests.count_values(@schema, @journal, key) }
}

// Returns a few writes that read just as the record's history does. This only edits the cache.
pub fn Node.digest(edit self, key: Str) -> List<Write> {
  @digests.for_record(@schema, @journal, key)
}

fn Node.next_stamp(self) -> Stamp { Stamp { time: @journal.latest_time + 1, author: @name } }

// Returns the summary to send to the other nodes. It saves first, so the node will still hold all
// that the summary covers when a reply comes, even after a crash, and the reply leaves no gap.
pub fn Node.announce(edit self) -> Message {
  claim @saved() == old @journal.writes and identical(@journal, old @journal)
  claim result is :summary(summary)
    and is_backed_by(summary, @saved())
    and every write in @saved() { covers(summary, write.stamp) }

  @save()
  :summary(@journal.summary())
}

// New writes aren't saved at once, since other nodes can send them again after a crash.
pub fn Node.receive(edit self, message: Message) -> Reaction {
  claim @saved() == (old self).saved() and @version == old @version

  // A summary is answered with just the writes that it doesn't cover.
  claim if message is :summary(summary) {
    identical(self, old self) and match result {
      :nothing => every write in @journal.writes { covers(summary, write.stamp) }
      :reply(:missing(sent)) => @journal.is_missing_from(summary, sent)
      else => false
    }
  }

  // The node adds each write that's new to it, and nothing else.
  claim if message is :missing(sent) {
    result is not :reply(_)
      and (old @journal.writes).is_prefix_of(@journal.writes)
      and every write in @journal.writes { (old @journal.writes).has(write) or sent.has(write) }
  }

  claim if message is :missing(sent) and is_in_author_order(sent) {
    every write in sent {
      @journal.writes.has(write) or reaches(old @journal.writes, write.stamp)
    }
  }

  match message {
    :summary(summary) => {
      missing = @journal.missing_from(summary)
      if missing.is_empty() { :nothing } else { :reply(:missing(missing)) }
    }
    :missing(sent) => {
      var learned = List<Write>()
      for at, write in sent {
        invariant @journal.writes == old @journal.writes + learned
        invariant every added in learned { sent[..at].has(added) }

        // An author's writes come in order, so adding one never makes a later one look held.
        invariant if is_in_author_order(sent) {
          every done in sent[..at] {
            learned.has(done) or reaches(old @journal.writes, done.stamp)
          }
        }

        if @journal.has(write.stamp) { continue }
        @journal.add(write)
        learned.push(write)
      }

      if learned.is_empty() { :nothing } else { :learned(learned) }
    }
  }
}

// Upgrades or rolls back. The node shuts down cleanly first, and migrates nothing.
pub fn Node.deploy(edit self, version: Version) {
  claim @version == version and identical(@journal, old @journal)
  claim @saved() == @journal.writes

  @save()
  @version = version
}

// Loses all that was in memory, and leaves the node as it will be once it has read its disk.
pub fn Node.crash(edit self) {
  claim @journal.writes == (old self).saved()
    and @saved() == @journal.writes
    and @version == old @version

  lost = @journal.truncate(@saved_count)
  @digests.forget(@schema, @journal, lost)
}

fn Node.save(edit self) { @saved_count = @journal.writes.size }

// `make_write` doesn't refuse the request when it reads the record's whole history, and gives this.
pub spec fn Node.is_due_write(self, request: Request, made: Response) -> Bool {
  history = @journal.history(request.record)
  (if requests.make_write(@schema, @version, history, request, @next_stamp()) fails { false })
    and if requests.make_write(@schema, @version, history, request, @next_stamp()) returns due {
      made == due
    }
}

// The same for `make_delete`. The claims of `delete` say when that refuses.
pub spec fn Node.is_due_delete(self, newest: Version, key: Str, made: Write) -> Bool {
  history = @journal.history(key)
  if requests.make_delete(@schema, @version, newest, history, key, @next_stamp()) returns due {
    made == due
  }
}
