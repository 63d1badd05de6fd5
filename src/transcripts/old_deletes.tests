// Whole runs in which an old node deletes a record, and spares what it can't see.
import server/scenarios
import ../main { expect_transcript }

with scenarios

test "an old node's delete reaches every version" {
  expect_transcript("""
    version 1
      add title
    version 2
      rename title to name
      add currency default USD
    node old v1
    node new v2
    new: set 'blue mug' name Mug
      saved as new@1
    settle
      old (v1) gets 1 edit from new
        new@1 (v2) writes Mug to 'blue mug'.name
          v2 -> v1: name is renamed to title
    old: delete 'blue mug'
      saved as old@2
    show
      old (v1)
        (no records)
      new (v2)
        'blue mug': name = Mug, currency = USD (default)
    settle
      new (v2) gets 1 edit from old
        old@2 (v1) deletes 'blue mug'
    show
      old (v1)
        (no records)
      new (v2)
        (no records)
    The end: every node is running, and the network is repaired.
    v1
      (no records)
    v2
      (no records)
    Messages: 6 sent, 0 lost, 0 duplicated, 0 delays.
    All nodes agree, in every version.
    """)
}

test "an old node's delete counts the values that it spares" {
  expect_transcript("""
    version 1
      add tag
    version 2
      wrap tag
      add currency
    node old v1
    node new v2
    new: append mug tag home
      saved as new@1
    new: append mug tag gift
      saved as new@2
    new: set mug currency EUR
      saved as new@3
    settle
      old (v1) gets 3 edits from new
        new@1 (v2) appends home to mug.tag
          v2 -> v1: tag becomes a single value, which is the list's first entry
        new@2 (v2) appends gift to mug.tag
          v2 -> v1: tag becomes a single value, which is the list's first entry
        new@3 (v2) writes EUR to mug.currency
          v2 -> v1: currency hasn't been added yet
    old: delete mug
      saved as old@4, sparing 2 values that v1 didn't show
    old: delete mug
      saved as old@5, sparing 1 value that v1 didn't show
    settle
      new (v2) gets 2 edits from old
        old@4 (v1) deletes mug
        old@5 (v1) deletes mug
    show
      old (v1)
        mug: tag = (unset)
      new (v2)
        mug: tag = [], currency = EUR
    new: delete mug
      saved as new@6
    The end: every node is running, and the network is repaired.
      old (v1) gets 1 edit from new
        new@6 (v2) deletes mug
    v1
      (no records)
    v2
      (no records)
    Messages: 9 sent, 0 lost, 0 duplicated, 0 delays.
    All nodes agree, in every version.
    """)
}

test "a record stays listed in every version if its delete couldn't see all of it" {
  expect_transcript("""
    version 1
      add tag
    version 2
      wrap tag
    node old v1
    node new v2
    version 3
      add colour
    new: upgrade v3
    new: append mug tag home
      saved as new@1
    new: set mug colour navy
      saved as new@2
    settle
      old (v1) gets 2 edits from new
        new@1 (v3) appends home to mug.tag
          v2 -> v1: tag becomes a single value, which is the list's first entry
        new@2 (v3) writes navy to mug.colour
          v3 -> v2: colour hasn't been added yet
    old: delete mug
      saved as old@3, sparing 1 value that v1 didn't show
    old: explain mug
      new@1 (v3) appends home to mug.tag
        v2 -> v1: tag becomes a single value, which is the list's first entry
        erased by old@3
      new@2 (v3) writes navy to mug.colour
        v3 -> v2: colour hasn't been added yet
        kept, but hidden in this version
      old@3 (v1) deletes mug
      mug: tag = (unset)
    The end: every node is running, and the network is repaired.
      new (v3) gets 1 edit from old
        old@3 (v1) deletes mug
    v1
      mug: tag = (unset)
    v2
      mug: tag = []
    v3
      mug: tag = [], colour = navy
    Messages: 6 sent, 0 lost, 0 duplicated, 0 delays.
    All nodes agree, in every version.
    """)
}

test "a version is only the newest until another is declared" {
  expect_transcript("""
    version 1
      add title
      add fax
    version 2
      remove fax
    node a v1
    a: set mug fax 1
      saved as a@1
    a: set pen fax 2
      saved as a@2
    a: upgrade v2
      fax has 2 edits from v1
        v1 -> v2: fax is removed
    a: delete mug
      saved as a@3
    version 3
      rename title to name
    a: delete pen
      saved as a@4, sparing 1 value that v2 didn't show
    The end: every node is running, and the network is repaired.
    v1
      pen: title = (unset), fax = 2
    v2
      pen: title = (unset)
    v3
      pen: name = (unset)
    Messages: 0 sent, 0 lost, 0 duplicated, 0 delays.
    All nodes agree, in every version.
    """)
}
