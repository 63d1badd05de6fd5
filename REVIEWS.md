# Reviews

## 2027-01-08, at 8aa6b9f

One bug, of speed. No wrong record, lost edit or panic was found.

### What was tried
- 5,000 drawn scenarios, each followed by `--random 40`, against a model written for this review and
  not committed. They had every step and action, under loss, repeats, delays and partitions. Each
  answer to an edit (183,000, with 22,000 deletes), `show`, deploy's counts, converted value, `explain`
  verdict and final listing matched. No edit arrived before one that it erases.
- Odd text: quotes, `#`, control characters, emoji, empty names, keywords as names, CR LF and a byte
  order mark. Near-numbers such as `+5`, `.5` and `1e3`, and halves on both sides of zero.
- An empty scenario, a folder, a missing file, and the output as input. A random run's printed actions
  give the same bytes when they're replayed.
- Size: 500 fields, a `map` of 50,000 pairs, 60,000 deploys, 30 nodes with 10,000 edits, and `settle`
  at 99% loss and delay. Each took under 10 seconds.
- The gaps that README.md and NOTES.md name. Those that could hurt are listed for the owner below.

### Bug: 30,000 edits to one product take more than nine minutes
Input:

```sh
(printf 'version 1\nadd stock\nnode a v1\n'; seq 30000 | sed 's/^/a: set mug stock /') | tmp/main
```

The right answer is `mug: stock = 30000`, in seconds. There's one node, one version and one live value,
and 30,000 edits to different records take 0.2 seconds. A best-seller's stock is an ordinary thing for
a retailer to replay.

The program was stopped after 540 seconds, at about edit 28,700. With nothing else running, 5,000 edits
took 2 seconds, 10,000 took 16, and 20,000 took 86. README.md warns that this case is slow, but its
figures (3 seconds for 5,000, and 50 for 20,000) suggest two minutes for 30,000.

### For the owner to decide
Each of these was seen, and is what NOTES.md or README.md describes. A `;` stands for a new line.

1. **A write-back at the same time as a delete brings the deleted value back.** The ticket says that an
   erased value never comes back. Here the deleting node ends up showing `mug: colour = cobalt`, which
   was typed only once, before the delete. Its `explain mug` says that the value was `erased by old@2`,
   and not by the delete. Should a write-back lose to a delete?

       version 1; add colour; version 2; map colour blue to navy blue to cobalt
       node old v1; node new v2; new: set mug colour cobalt; settle
       new: delete mug; old: set mug colour blue; settle; new: explain mug

2. **A product with a value in a removed field can't be deleted on the newest version.** Each delete
   answers `saved as`, with no warning, and `mug: title = (unset)` stays listed until a node runs v1
   again. The spec only protects values from old nodes. This is NOTES.md's question 2.

       version 1; add title; add fax; version 2; remove fax; node a v1
       a: set mug title Mug; a: set mug fax 1; a: upgrade v2; a: delete mug; a: delete mug; show

3. **An old node's delete can leave half a product, with no warning.** It answers `saved as`, and then
   lists `mug: tag = gift`, an entry that it never showed before. The ticket has no version list the
   record, and the spec has hidden entries kept. This is NOTES.md's question 1. Should the answer say
   that values are left?

       version 1; add tag; version 2; wrap tag; node old v1; node new v2
       new: append mug tag home; new: append mug tag gift; settle; old: delete mug; show

4. **Two writes to a single value can conflict with no sign of it,** if the field is a list in another
   version. Both nodes show `tag = x`, and not `y | x`, though both wrote on v1. Only v2 shows `[x, y]`.
   The same happens after an `unwrap`, where no newer version shows the hidden write.

       version 1; add tag; version 2; wrap tag; node a v2; a: append mug tag home; a: rollback v1
       node b v1; b: set mug tag x; a: set mug tag y; settle; show

5. **A default can go without anyone meaning to remove it.** Appending `EU` to a list that shows
   `[US] (default)` gives `[EU]`. An old node's `clear` of a field that it shows as unset takes away a
   newer version's default, which it never saw. Writing back v1's default 5 replaces v2's default 9.
6. **A price that isn't quite a number isn't scaled.** After `scale price by 100`, the dollars `.5`,
   `+5` and `1,299` are shown unchanged as cents, with no warning.
7. **A hundred nodes take minutes.** `--random 1000` with the shop's versions and 100 nodes took 150
   seconds, where README.md says 60.

## 2027-01-08, at e469b5e

A second review of the same code, which looked where the first didn't. One bug, of speed. No wrong
record, lost edit or panic was found.

The bug above and its item 7 are two of "the three slow sizes" that the owner called acceptable, in
the ticket at d98cac8. The bug below isn't one of the three.

### What was tried
- 3,000 drawn scenarios without deletes, each with `--random 60`, on this build and on the one from
  before the delete ticket (3750683). They print the same bytes, as that ticket asks.
- The reports of 3,000 drawn runs, with 14,000 crashes, checked against each other by a script that
  isn't committed: stamps, `gets N edits`, `lost N edits` and `read N edits`. They add up, no node
  gets an edit that it holds, and each ends with them all.
- 30,000 scenarios that were cut short or damaged with stray quotes, escapes, bytes and huge numbers.
  Each ran, or gave one line of error and exit code 1. None sent an escape character to the terminal.
- Names and values with tabs or direction marks, typed back in the `$'…'` form that's printed. They
  name the same record. Only a NUL, printed as `$'\x00'`, is refused when it's typed back.
- More near-numbers (`--5`, `1.2.3`, `1_000`, `-0.004`, Arabic digits), extreme seeds, a link, a pipe,
  a scenario given twice, and a full disk for the output.
- Two sizes at once. 200 fields in 500 records, 365 `map` steps on 2,000 records, a list of 10,000, a
  node that's down for 30,000 ticks, and 20 nodes that heal a partition each took under 15 seconds.
  So did 100,000 edits that settle on 10 nodes under `delay 90`, but in 4 GB.

### Bug: a `map` that renumbers 200,000 products takes four and a half minutes
Input:

```sh
n=200000
{
  printf 'version 1\nadd sku\nversion 2\nmap sku'
  seq $n | sed 's/.*/ A& to B&/' | tr -d '\n'
  printf '\nnode a v1\nnode b v2\nnode c v2\n'
  seq $n | sed 's/.*/a: set p& sku A&/'
} | tmp/main > /dev/null
```

The right answer has `p1: sku = B1` and so on under v2, in seconds. Each product has one edit, which
passes through one step. README.md gives 2 seconds for 200,000 edits to a field that's scaled, and
these same edits take 2.4 with a `map` of one pair. Giving each product a new code is an ordinary
migration for a retailer, and `map` is the only way to declare it.

The program gave the right records after 267 seconds, with nothing else running. With `n` at 50,000
it took 14, and at 100,000 it took 71. README.md says that a `map` adds to the cost of reading its
field, but doesn't list this among the things that grow faster than their size.

### For the owner to decide
These go on from the list above. Each was seen, and is what NOTES.md or README.md describes.

8. **A deleted product comes back after a crash, even once `settle` has ended.** Node b shows
   `(no records)`, and after its restart `mug: title = Mug`, for as long as a is down. If b writes that
   title back meanwhile, every node ends up listing the mug. The ticket says "never comes back,
   whatever crashes", though one of its cases has this after a `tick`. Any other edit that arrived in
   `settle`'s last tick is forgotten in the same way. This is NOTES.md's question 3.

       version 1; add title; node a v1; node b v1; a: set mug title Mug; settle; a: delete mug
       settle; show; a: crash; b: crash; b: restart; tick 100; settle; show

9. **Old code that saves the default it read can hide a value that someone wrote.** v1 ends with
   `tag = none`, with no sign of `gift`, and v2 with `[none, gift]`. The saved default counts as a
   written value, so the rule that a default never overrides one doesn't cover it.

       version 1; add tag default none; version 2; wrap tag; node old v1; node new v2
       new: append mug tag gift; old: set mug tag none; settle; show

10. **A write-back undoes a `remove` that's made at the same time.** Both nodes end with `[recalled]`,
    and no conflict is shown, though b changed nothing. It's item 1's question, for a list's entries.

        version 1; add tag; wrap tag; node a v1; node b v1; a: append mug tag recalled; settle
        a: remove mug tag 1; b: replace mug tag 1 recalled; settle; show

11. **A product that was once deleted vanishes when its last value is cleared.** The mug and the pen
    show the same fields, and each `clear` answers `saved as`. Then only the pen is listed.

        version 1; add title; add stock default 0; node a v1; a: set mug title Mug; a: delete mug
        a: set mug title Mug; a: set pen title Pen; a: clear mug title; a: clear pen title; show
