import ./writes { Written, base_entry }

type Name = a | b | c
type Draft { author: Name, record: Name, wait: u8 }

fn journal_of(drafts: [Draft]) -> Journal {
  var journal = Journal.new()
  for draft in drafts {
    author = draft.author.name
    journal.add(Write {
      stamp: Stamp { time: journal.latest_time_of(author) + 1 + draft.wait, author },
      version: 1,
      record: draft.record.name,
      kind: :field("title", Written { entry: base_entry(), text: "Mug" }),
      replaces: [],
    })
  }

  journal
}

test "a truncated journal has no trace of what it forgot" (kept: List<Draft>, lost: List<Draft>) {
  var journal = journal_of(kept + lost)
  expect journal.truncate(kept.size) == journal_of(kept + lost).writes[kept.size..]
  expect journal == journal_of(kept)
}
