// Whole runs with upgrades, rollbacks and crashes.
import server/scenarios
import ../main { expect_transcript }

with scenarios

test "translations are explained on arrival, on a deploy and on request" {
  expect_transcript("""
    version 1
      add tag
    version 2
      wrap tag
    node old v1
    node new v2
    new: append mug tag gift
      saved as new@1
    tick 1
      old (v1) gets 1 edit from new
        new@1 (v2) appends gift to mug.tag
          v2 -> v1: tag becomes a single value, which is the list's first entry
    new: rollback v1
      tag has 1 edit from v2
        v2 -> v1: tag becomes a single value, which is the list's first entry
    old: upgrade v2
    old: explain mug
      new@1 (v2) appends gift to mug.tag
        shown in tag
      mug: tag = [gift]
    The end: every node is running, and the network is repaired.
    v1
      mug: tag = gift
    v2
      mug: tag = [gift]
    Messages: 3 sent, 0 lost, 0 duplicated, 0 delays.
    All nodes agree, in every version.
    """)
}

test "a deploy counts the edits that it translates, and the defaults that it shows" {
  expect_transcript("""
    version 1
      add region default US
      add stock
    version 2
      wrap region
      remove stock
      add stock default 0
    node a v1
    a: set mug stock 7
      saved as a@1
    a: upgrade v2
      stock has 1 edit from v1
        v1 -> v2: stock is removed
      region has no edits in 1 record, and shows its default US there
      stock has no edits in 1 record, and shows its default 0 there
    show
      a (v2)
        mug: region = [US] (default), stock = 0 (default)
    a: append mug region EU
      saved as a@2
    a: append mug region UK
      saved as a@3
    a: rollback v1
      region has 2 edits from v2
        v2 -> v1: region becomes a single value, which is the list's first entry
    a: clear mug region
      saved as a@4
    The end: every node is running, and the network is repaired.
    v1
      mug: region = UK, stock = 7
    v2
      mug: region = [UK], stock = 0 (default)
    Messages: 0 sent, 0 lost, 0 duplicated, 0 delays.
    All nodes agree, in every version.
    """)
}

test "a deploy's counts leave out deletes and deleted records" {
  expect_transcript("""
    version 1
      add title
    version 2
      rename title to name
      add currency default USD
    node a v1
    a: set mug title Mug
      saved as a@1
    a: set pen title Pen
      saved as a@2
    a: delete mug
      saved as a@3
    a: upgrade v2
      title has 2 edits from v1
        v1 -> v2: title is renamed to name
      currency has no edits in 1 record, and shows its default USD there
    show
      a (v2)
        pen: name = Pen, currency = USD (default)
    a: crash
    a: restart
      read 3 edits from its disk
    a: rollback v1
    show
      a (v1)
        pen: title = Pen
    The end: every node is running, and the network is repaired.
    v1
      pen: title = Pen
    v2
      pen: name = Pen, currency = USD (default)
    Messages: 0 sent, 0 lost, 0 duplicated, 0 delays.
    All nodes agree, in every version.
    """)
}

test "a node that's down only restarts, and a deploy has to go the right way" {
  expect_transcript("""
    version 1
      add title
    version 2
      rename title to name
    node a v1
    node b v2
    a: set mug title Mug
      saved as a@1
    tick 1
      b (v2) gets 1 edit from a
        a@1 (v1) writes Mug to mug.title
          v1 -> v2: title is renamed to name
    b: crash
      lost 1 edit that it had received and not yet saved
    b: rollback v1
      refused: the node is down
    b: explain mug
      refused: the node is down
    show
      a (v1)
        mug: title = Mug
      b (v2) is down
    b: restart
      read 0 edits from its disk
    b: restart
      refused: the node is already running
    b: upgrade v2
      refused: that version isn't newer than the node's
    a: rollback v1
      refused: that version isn't older than the node's
    b: explain mug
      the node has no edits to mug
    The end: every node is running, and the network is repaired.
      b (v2) gets 1 edit from a
        a@1 (v1) writes Mug to mug.title
          v1 -> v2: title is renamed to name
    v1
      mug: title = Mug
    v2
      mug: name = Mug
    Messages: 6 sent, 0 lost, 0 duplicated, 0 delays.
    All nodes agree, in every version.
    """)
}
