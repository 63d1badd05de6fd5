// Whole runs with `map` and `scale` steps.
import server/scenarios
import ../main { expect_transcript }

with scenarios

test "dollars become cents, with their default" {
  expect_transcript("""
    version 1
      add price default 5.00
    version 2
      scale price by 100 places 2 to 0
      rename price to cents
      add name
    node old v1
    node new v2
    old: set mug price 12.5
      saved as old@1
    old: set bag price free
      saved as old@2
    new: set pen cents 1999
      saved as new@1
    new: set cap name Cap
      saved as new@2
    settle
      new (v2) gets 2 edits from old
        old@1 (v1) writes 12.5 to mug.price
          v1 -> v2: price has its values scaled
          v1 -> v2: price is renamed to cents
          12.5 from v1 reads as 1250
        old@2 (v1) writes free to bag.price
          v1 -> v2: price has its values scaled
          v1 -> v2: price is renamed to cents
          free from v1 reads as free
      old (v1) gets 2 edits from new
        new@1 (v2) writes 1999 to pen.cents
          v2 -> v1: cents is renamed to price
          v2 -> v1: price has its values scaled
          1999 from v2 reads as 19.99
        new@2 (v2) writes Cap to cap.name
          v2 -> v1: name hasn't been added yet
    The end: every node is running, and the network is repaired.
    v1
      bag: price = free
      cap: price = 5.00 (default)
      mug: price = 12.5
      pen: price = 19.99
    v2
      bag: cents = free, name = (unset)
      cap: cents = 500 (default), name = Cap
      mug: cents = 1250, name = (unset)
      pen: cents = 1999, name = (unset)
    Messages: 4 sent, 0 lost, 0 duplicated, 0 delays.
    All nodes agree, in every version.
    """)
}

test "a list's entries are rounded at each step" {
  expect_transcript("""
    version 1
      add n
      wrap n
    version 2
      scale n by 0.1 places 0 to 1
    version 3
      scale n by 0.1 places 1 to 1
    node a v1
    a: append r n 14.5
      saved as a@1
    a: append r n -25
      saved as a@2
    a: append r n -0.4
      saved as a@3
    a: append r n 007
      saved as a@4
    a: append r n 1.
      saved as a@5
    a: append r n 123456789012345678901234567895
      saved as a@6
    a: upgrade v3
      n has 6 edits from v1
        v1 -> v2: n has its values scaled
        v2 -> v3: n has its values scaled
    a: append r n 2
      saved as a@7
    a: replace r n 2 -0.3
      unchanged
    The end: every node is running, and the network is repaired.
    v1
      r: n = [14.5, -25, -0.4, 007, 1., 123456789012345678901234567895, 200]
    v2
      r: n = [1.5, -2.5, 0.0, 0.7, 1., 12345678901234567890123456789.5, 20.0]
    v3
      r: n = [0.2, -0.3, 0.0, 0.1, 1., 1234567890123456789012345679.0, 2]
    Messages: 0 sent, 0 lost, 0 duplicated, 0 delays.
    All nodes agree, in every version.
    """)
}

test "a default is mapped by later steps, and writing its text is an ordinary write" {
  expect_transcript("""
    version 1
      add grade default A
      add note
    version 2
      map grade A to B B to A
    version 3
      default grade A
    version 4
      remove grade
    node a v1
    a: set mug grade B
      saved as a@1
    a: set pen note new
      saved as a@2
    a: set cap note new
      saved as a@3
    a: set cap grade A
      saved as a@4
    a: upgrade v2
      grade has 2 edits from v1
        v1 -> v2: grade has its values mapped
      note has 2 edits from v1
        v1 -> v2: no step changes note
      grade has no edits in 1 record, and shows its default B there
    a: set pen grade B
      saved as a@5
    a: set bag note new
      saved as a@6
    a: clear cap grade
      saved as a@7
    a: upgrade v4
      grade has 2 edits from v1
        v1 -> v2: grade has its values mapped
        v2 -> v3: grade gets the default A, which gives way to any edit
        v3 -> v4: grade is removed
      note has 2 edits from v1
        v1 -> v4: no step changes note
      grade has 2 edits from v2
        v2 -> v3: grade gets the default A, which gives way to any edit
        v3 -> v4: grade is removed
      note has 1 edit from v2
        v2 -> v4: no step changes note
    a: explain mug
      a@1 (v1) writes B to mug.grade
        v1 -> v2: grade has its values mapped
        v2 -> v3: grade gets the default A, which gives way to any edit
        v3 -> v4: grade is removed
        kept, but hidden in this version
      mug: note = (unset)
    The end: every node is running, and the network is repaired.
    v1
      bag: grade = A (default), note = new
      cap: grade = (unset), note = new
      mug: grade = B, note = (unset)
      pen: grade = A, note = new
    v2
      bag: grade = B (default), note = new
      cap: grade = (unset), note = new
      mug: grade = A, note = (unset)
      pen: grade = B, note = new
    v3
      bag: grade = A (default), note = new
      cap: grade = (unset), note = new
      mug: grade = A, note = (unset)
      pen: grade = B, note = new
    v4
      bag: note = new
      cap: note = new
      mug: note = (unset)
      pen: note = new
    Messages: 0 sent, 0 lost, 0 duplicated, 0 delays.
    All nodes agree, in every version.
    """)
}

test "values that come out alike still conflict, and the first is kept" {
  expect_transcript("""
    version 1
      add state
    version 2
      map state broken to gone lost to gone
    node a v1
    node b v1
    node c v2
    a: set mug state lost
      saved as a@1
    b: set mug state broken
      saved as b@1
    settle
      c (v2) gets 1 edit from b
        b@1 (v1) writes broken to mug.state
          v1 -> v2: state has its values mapped
          broken from v1 reads as gone
      b (v1) gets 1 edit from a
        a@1 (v1) writes lost to mug.state
      a (v1) gets 1 edit from b
        b@1 (v1) writes broken to mug.state
      c (v2) gets 1 edit from a
        a@1 (v1) writes lost to mug.state
          v1 -> v2: state has its values mapped
          lost from v1 reads as gone
    show
      a (v1)
        mug: state = lost | broken
      b (v1)
        mug: state = lost | broken
      c (v2)
        mug: state = gone | gone
    c: set mug state gone
      saved as c@2, keeping lost from v1
    The end: every node is running, and the network is repaired.
      b (v1) gets 1 edit from c
        c@2 (v2) writes gone to mug.state, in place of a@1 and b@1
          v2 -> v1: state has its values mapped
          lost from v1 reads as lost
      a (v1) gets 1 edit from c
        c@2 (v2) writes gone to mug.state, in place of a@1 and b@1
          v2 -> v1: state has its values mapped
          lost from v1 reads as lost
    v1
      mug: state = lost
    v2
      mug: state = gone
    Messages: 18 sent, 0 lost, 0 duplicated, 0 delays.
    All nodes agree, in every version.
    """)
}

test "a node says which value its edit keeps" {
  expect_transcript("""
    version 1
      add tag
    version 2
      wrap tag
    node old v1
    node new v2
    version 3
      map tag home to 'living room'
    new: upgrade v3
    new: append mug tag gift
      saved as new@1
    settle
      old (v1) gets 1 edit from new
        new@1 (v3) appends gift to mug.tag
          v3 -> v2: tag has its values mapped
          v2 -> v1: tag becomes a single value, which is the list's first entry
          gift from v3 reads as gift
    new: replace mug tag 1 'living room'
      saved as new@2
    old: set mug tag sale
      saved as old@2
    settle
      old (v1) gets 1 edit from new
        new@2 (v3) writes 'living room' to mug.tag, in place of new@1
          v3 -> v2: tag has its values mapped
          v2 -> v1: tag becomes a single value, which is the list's first entry
          'living room' from v3 reads as home
      new (v3) gets 1 edit from old
        old@2 (v1) writes sale to mug.tag, in place of new@1
          v1 -> v2: tag becomes a list, and the edit touches only one of its entries
          v2 -> v3: tag has its values mapped
          sale from v1 reads as sale
    old: set mug tag home
      saved as old@3, keeping 'living room' from v3
    The end: every node is running, and the network is repaired.
      new (v3) gets 1 edit from old
        old@3 (v1) writes home to mug.tag, in place of new@2 and old@2
          v1 -> v2: tag becomes a list, and the edit touches only one of its entries
          v2 -> v3: tag has its values mapped
          'living room' from v3 reads as 'living room'
    v1
      mug: tag = home
    v2
      mug: tag = [home]
    v3
      mug: tag = ['living room']
    Messages: 10 sent, 0 lost, 0 duplicated, 0 delays.
    All nodes agree, in every version.
    """)
}
