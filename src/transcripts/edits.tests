// Whole runs with edits that are refused, or that overlap.
import server/scenarios
import ../main { expect_transcript }

with scenarios

test "an edit has to fit its node's layout, and name an entry that the list has" {
  expect_transcript("""
    version 1
      add title
      add tag
      wrap tag
    node a v1
    a: append mug tag home
      saved as a@1
    a: append mug tag gift
      saved as a@2
    a: replace mug tag 3 sale
      refused: the list has no such entry
    a: remove mug tag 3
      refused: the list has no such entry
    a: replace pen tag 1 sale
      refused: the list has no such entry
    a: set mug tag sale
      refused: the field is a list in the node's version
    a: append mug title Mug
      refused: the field isn't a list in the node's version
    a: set mug price 5
      refused: the node's version has no such field
    a: replace mug tag 2 sale
      saved as a@3
    The end: every node is running, and the network is repaired.
    v1
      mug: title = (unset), tag = [home, sale]
    Messages: 0 sent, 0 lost, 0 duplicated, 0 delays.
    All nodes agree, in every version.
    """)
}

test "a refused action says why, and the run goes on" {
  expect_transcript("""
    version 1
      add tag
    version 2
      wrap tag
    node old v1
    node new v2
    old: append mug tag gift
      refused: the field isn't a list in the node's version
    old: rollback v2
      refused: that version isn't older than the node's
    show
      old (v1)
        (no records)
      new (v2)
        (no records)
    The end: every node is running, and the network is repaired.
    v1
      (no records)
    v2
      (no records)
    Messages: 0 sent, 0 lost, 0 duplicated, 0 delays.
    All nodes agree, in every version.
    """)
}

test "an entry that's removed and changed at once stays, and appends are ordered by their stamps" {
  expect_transcript("""
    version 1
      add tag
      wrap tag
    node a v1
    node b v1
    a: append mug tag home
      saved as a@1
    settle
      b (v1) gets 1 edit from a
        a@1 (v1) appends home to mug.tag
    partition a
    a: remove mug tag 1
      saved as a@2
    b: replace mug tag 1 kitchen
      saved as b@2
    b: append mug tag gift
      saved as b@3
    a: append mug tag sale
      saved as a@3
    settle
    show
      a (v1)
        mug: tag = [sale]
      b (v1)
        mug: tag = [kitchen, gift]
    The end: every node is running, and the network is repaired.
      a (v1) gets 2 edits from b
        b@2 (v1) writes kitchen to mug.tag, in place of a@1
        b@3 (v1) appends gift to mug.tag
      b (v1) gets 2 edits from a
        a@2 (v1) erases a@1 from mug.tag
        a@3 (v1) appends sale to mug.tag
    v1
      mug: tag = [kitchen, sale, gift]
    Messages: 7 sent, 0 lost, 0 duplicated, 0 delays.
    All nodes agree, in every version.
    """)
}
