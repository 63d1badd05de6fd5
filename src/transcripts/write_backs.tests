// Whole runs in which a client saves just what it read.
import server/scenarios
import ../main { expect_transcript }

with scenarios

test "an old node that writes back blue leaves cobalt as it is" {
  expect_transcript("""
    version 1
      add colour
    version 2
      map colour blue to navy blue to cobalt red to crimson
    node old v1
    node new v2
    new: set mug colour cobalt
      saved as new@1
    new: set pen colour cobalt
      saved as new@2
    settle
      old (v1) gets 2 edits from new
        new@1 (v2) writes cobalt to mug.colour
          v2 -> v1: colour has its values mapped
          cobalt from v2 reads as blue
        new@2 (v2) writes cobalt to pen.colour
          v2 -> v1: colour has its values mapped
          cobalt from v2 reads as blue
    old: set mug colour blue
      unchanged
    old: set pen colour red
      saved as old@3
    old: set cap colour blue
      saved as old@4
    The end: every node is running, and the network is repaired.
      new (v2) gets 2 edits from old
        old@3 (v1) writes red to pen.colour, in place of new@2
          v1 -> v2: colour has its values mapped
          red from v1 reads as crimson
        old@4 (v1) writes blue to cap.colour
          v1 -> v2: colour has its values mapped
          blue from v1 reads as navy
    v1
      cap: colour = blue
      mug: colour = blue
      pen: colour = red
    v2
      cap: colour = navy
      mug: colour = cobalt
      pen: colour = crimson
    Messages: 6 sent, 0 lost, 0 duplicated, 0 delays.
    All nodes agree, in every version.
    """)
}

test "writing back a rounded value changes nothing, before or after a crash" {
  expect_transcript("""
    version 1
      add weight
    version 2
      scale weight by 453.59237 places 1 to 0
    node a v2
    a: set mug weight 500
      saved as a@1
    a: rollback v1
      weight has 1 edit from v2
        v2 -> v1: weight has its values scaled
    a: set mug weight 1.1
      unchanged
    a: crash
    a: restart
      read 1 edit from its disk
    a: set mug weight 1.1
      unchanged
    a: set pen weight 1.1
      saved as a@2
    a: explain mug
      a@1 (v2) writes 500 to mug.weight
        v2 -> v1: weight has its values scaled
        500 from v2 reads as 1.1
        shown in weight
      mug: weight = 1.1
    The end: every node is running, and the network is repaired.
    v1
      mug: weight = 1.1
      pen: weight = 1.1
    v2
      mug: weight = 500
      pen: weight = 499
    Messages: 0 sent, 0 lost, 0 duplicated, 0 delays.
    All nodes agree, in every version.
    """)
}

test "saving what was read doesn't undo a delete" {
  expect_transcript("""
    version 1
      add colour
    version 2
      map colour blue to navy blue to cobalt
    node old v1
    node new v2
    new: set mug colour cobalt
      saved as new@1
    settle
      old (v1) gets 1 edit from new
        new@1 (v2) writes cobalt to mug.colour
          v2 -> v1: colour has its values mapped
          cobalt from v2 reads as blue
    new: delete mug
      saved as new@2
    old: set mug colour blue
      unchanged
    settle
      old (v1) gets 1 edit from new
        new@2 (v2) deletes mug
    new: explain mug
      new@1 (v2) writes cobalt to mug.colour
        erased by new@2
      new@2 (v2) deletes mug
      mug is deleted
    The end: every node is running, and the network is repaired.
    v1
      (no records)
    v2
      (no records)
    Messages: 6 sent, 0 lost, 0 duplicated, 0 delays.
    All nodes agree, in every version.
    """)
}

test "saving what was read undoes no remove, clear or set, but a default's text is an edit" {
  expect_transcript("""
    version 1
      add title
      add note
      add stock default 0
      add tag
      wrap tag
    node a v1
    node b v1
    a: set mug title Mug
      saved as a@1
    a: set mug note Fragile
      saved as a@2
    a: append mug tag recalled
      saved as a@3
    settle
      b (v1) gets 3 edits from a
        a@1 (v1) writes Mug to mug.title
        a@2 (v1) writes Fragile to mug.note
        a@3 (v1) appends recalled to mug.tag
    a: remove mug tag 1
      saved as a@4
    a: clear mug note
      saved as a@5
    a: set mug title Cup
      saved as a@6
    b: replace mug tag 1 recalled
      unchanged
    b: set mug note Fragile
      unchanged
    b: set mug title Mug
      unchanged
    b: set mug stock 0
      saved as b@4
    b: set mug stock 0
      unchanged
    settle
      a (v1) gets 1 edit from b
        b@4 (v1) writes 0 to mug.stock
      b (v1) gets 3 edits from a
        a@4 (v1) erases a@3 from mug.tag
        a@5 (v1) erases a@2 from mug.note
        a@6 (v1) writes Cup to mug.title, in place of a@1
    show
      a (v1)
        mug: title = Cup, note = (unset), stock = 0, tag = []
      b (v1)
        mug: title = Cup, note = (unset), stock = 0, tag = []
    The end: every node is running, and the network is repaired.
    v1
      mug: title = Cup, note = (unset), stock = 0, tag = []
    Messages: 7 sent, 0 lost, 0 duplicated, 0 delays.
    All nodes agree, in every version.
    """)
}

test "a write-back saves what its node holds, and settling a conflict is an edit" {
  expect_transcript("""
    version 1
      add stock
    node a v1
    node b v1
    a: set mug stock 5
      saved as a@1
    b: set mug stock 5
      saved as b@1
    a: set pen stock 2
      saved as a@2
    tick 1
      b (v1) gets 2 edits from a
        a@1 (v1) writes 5 to mug.stock
        a@2 (v1) writes 2 to pen.stock
      a (v1) gets 1 edit from b
        b@1 (v1) writes 5 to mug.stock
    b: set pen stock 2
      unchanged
    a: set mug stock 5
      saved as a@3
    a: set mug stock 5
      unchanged
    b: crash
    b: restart
      read 3 edits from its disk
    show
      a (v1)
        mug: stock = 5
        pen: stock = 2
      b (v1)
        mug: stock = 5 | 5
        pen: stock = 2
    The end: every node is running, and the network is repaired.
      b (v1) gets 1 edit from a
        a@3 (v1) writes 5 to mug.stock, in place of a@1 and b@1
    v1
      mug: stock = 5
      pen: stock = 2
    Messages: 7 sent, 0 lost, 0 duplicated, 0 delays.
    All nodes agree, in every version.
    """)
}
