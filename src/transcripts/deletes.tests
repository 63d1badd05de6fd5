// Whole runs with deletes on the newest version.
import server/scenarios
import ../main { expect_transcript }

with scenarios

test "a deleted record isn't listed, and the others are" {
  expect_transcript("""
    version 1
      add title
      add stock default 0
    node a v1
    a: set mug title Mug
      saved as a@1
    a: set mug stock 4
      saved as a@2
    a: set pen title Pen
      saved as a@3
    a: delete mug
      saved as a@4
    show
      a (v1)
        pen: title = Pen, stock = 0 (default)
    The end: every node is running, and the network is repaired.
    v1
      pen: title = Pen, stock = 0 (default)
    Messages: 0 sent, 0 lost, 0 duplicated, 0 delays.
    All nodes agree, in every version.
    """)
}

test "only a running node that lists a record can delete it" {
  expect_transcript("""
    version 1
      add title
    node a v1
    a: delete mug
      refused: the node shows no such record
    a: clear mug title
      saved as a@1
    show
      a (v1)
        mug: title = (unset)
    a: crash
    a: delete mug
      refused: the node is down
    a: restart
      read 1 edit from its disk
    a: delete mug
      saved as a@2
    a: delete mug
      refused: the node shows no such record
    The end: every node is running, and the network is repaired.
    v1
      (no records)
    Messages: 0 sent, 0 lost, 0 duplicated, 0 delays.
    All nodes agree, in every version.
    """)
}

test "a delete erases conflicting values and whole lists, and is explained" {
  expect_transcript("""
    version 1
      add price
      add tag
    version 2
      scale price by 100 places 2 to 0
      wrap tag
      add currency default USD
    node old v1
    node new v2
    old: set mug price 12.50
      saved as old@1
    new: set mug price 1300
      saved as new@1
    new: append mug tag home
      saved as new@2
    new: append mug tag gift
      saved as new@3
    settle
      new (v2) gets 1 edit from old
        old@1 (v1) writes 12.50 to mug.price
          v1 -> v2: price has its values scaled
          12.50 from v1 reads as 1250
      old (v1) gets 3 edits from new
        new@1 (v2) writes 1300 to mug.price
          v2 -> v1: price has its values scaled
          1300 from v2 reads as 13.00
        new@2 (v2) appends home to mug.tag
          v2 -> v1: tag becomes a single value, which is the list's first entry
        new@3 (v2) appends gift to mug.tag
          v2 -> v1: tag becomes a single value, which is the list's first entry
    new: delete mug
      saved as new@4
    new: explain mug
      new@1 (v2) writes 1300 to mug.price
        erased by new@4
      old@1 (v1) writes 12.50 to mug.price
        v1 -> v2: price has its values scaled
        12.50 from v1 reads as 1250
        erased by new@4
      new@2 (v2) appends home to mug.tag
        erased by new@4
      new@3 (v2) appends gift to mug.tag
        erased by new@4
      new@4 (v2) deletes mug
      mug is deleted
    The end: every node is running, and the network is repaired.
      old (v1) gets 1 edit from new
        new@4 (v2) deletes mug
    v1
      (no records)
    v2
      (no records)
    Messages: 7 sent, 0 lost, 0 duplicated, 0 delays.
    All nodes agree, in every version.
    """)
}

test "a delete on the newest version erases a removed field's value" {
  expect_transcript("""
    version 1
      add title
      add fax
    version 2
      remove fax
    node a v1
    a: set mug title Mug
      saved as a@1
    a: set mug fax 1
      saved as a@2
    a: upgrade v2
      title has 1 edit from v1
        v1 -> v2: no step changes title
      fax has 1 edit from v1
        v1 -> v2: fax is removed
    a: delete mug
      saved as a@3
    a: explain mug
      a@1 (v1) writes Mug to mug.title
        v1 -> v2: no step changes title
        erased by a@3
      a@2 (v1) writes 1 to mug.fax
        v1 -> v2: fax is removed
        erased by a@3
      a@3 (v2) deletes mug
      mug is deleted
    show
      a (v2)
        (no records)
    a: set mug title Cup
      saved as a@4
    The end: every node is running, and the network is repaired.
    v1
      mug: title = Cup, fax = (unset)
    v2
      mug: title = Cup
    Messages: 0 sent, 0 lost, 0 duplicated, 0 delays.
    All nodes agree, in every version.
    """)
}

test "a delete on the newest version erases hidden entries, but not one that hasn't reached it" {
  expect_transcript("""
    version 1
      add tag
      wrap tag
    version 2
      unwrap tag
    node old v1
    node new v2
    old: append mug tag home
      saved as old@1
    old: append mug tag gift
      saved as old@2
    settle
      new (v2) gets 2 edits from old
        old@1 (v1) appends home to mug.tag
          v1 -> v2: tag becomes a single value, which is the list's first entry
        old@2 (v1) appends gift to mug.tag
          v1 -> v2: tag becomes a single value, which is the list's first entry
    old: append mug tag sale
      saved as old@3
    new: delete mug
      saved as new@3
    show
      old (v1)
        mug: tag = [home, gift, sale]
      new (v2)
        (no records)
    The end: every node is running, and the network is repaired.
      old (v1) gets 1 edit from new
        new@3 (v2) deletes mug
      new (v2) gets 1 edit from old
        old@3 (v1) appends sale to mug.tag
          v1 -> v2: tag becomes a single value, which is the list's first entry
    v1
      mug: tag = [sale]
    v2
      mug: tag = sale
    Messages: 7 sent, 0 lost, 0 duplicated, 0 delays.
    All nodes agree, in every version.
    """)
}

test "a deleted record is listed again while it has a written value" {
  expect_transcript("""
    version 1
      add title
      add stock default 0
      add currency default USD
    node a v1
    a: set mug title Mug
      saved as a@1
    a: set mug stock 4
      saved as a@2
    a: delete mug
      saved as a@3
    a: set mug title Cup
      saved as a@4
    a: explain mug
      a@1 (v1) writes Mug to mug.title
        erased by a@3
      a@2 (v1) writes 4 to mug.stock
        erased by a@3
      a@3 (v1) deletes mug
      a@4 (v1) writes Cup to mug.title
        shown in title
      currency has no edits in 1 record, and shows its default USD there
      mug: title = Cup, stock = (unset), currency = USD (default)
    show
      a (v1)
        mug: title = Cup, stock = (unset), currency = USD (default)
    a: clear mug title
      saved as a@5
    The end: every node is running, and the network is repaired.
    v1
      (no records)
    Messages: 0 sent, 0 lost, 0 duplicated, 0 delays.
    All nodes agree, in every version.
    """)
}

test "two nodes delete at once, and a third gets the delete again after a crash" {
  expect_transcript("""
    version 1
      add title
    node a v1
    node b v1
    node c v1
    a: set mug title Mug
      saved as a@1
    a: set pen title Pen
      saved as a@2
    settle
      c (v1) gets 2 edits from a
        a@1 (v1) writes Mug to mug.title
        a@2 (v1) writes Pen to pen.title
      b (v1) gets 2 edits from a
        a@1 (v1) writes Mug to mug.title
        a@2 (v1) writes Pen to pen.title
    partition a
    a: delete mug
      saved as a@3
    b: delete mug
      saved as b@3
    tick 1
      c (v1) gets 1 edit from b
        b@3 (v1) deletes mug
    c: crash
      lost 1 edit that it had received and not yet saved
    c: restart
      read 2 edits from its disk
    show
      a (v1)
        pen: title = Pen
      b (v1)
        pen: title = Pen
      c (v1)
        mug: title = Mug
        pen: title = Pen
    The end: every node is running, and the network is repaired.
      a (v1) gets 1 edit from b
        b@3 (v1) deletes mug
      b (v1) gets 1 edit from a
        a@3 (v1) deletes mug
      c (v1) gets 1 edit from b
        b@3 (v1) deletes mug
      c (v1) gets 1 edit from a
        a@3 (v1) deletes mug
    v1
      pen: title = Pen
    Messages: 25 sent, 4 lost, 0 duplicated, 0 delays.
    All nodes agree, in every version.
    """)
}
