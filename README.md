# together

Simulates replicas that run different versions of a record's layout. They all keep accepting writes
through upgrades, rollbacks, crashes and unreliable messages, and converge through the steps that you
declare between versions. The command prints each version's records, and explains every translation.

## Running it

    stet build
    tmp/main scenarios/shop.txt
    tmp/main scenarios/shop.txt --random 500 --seed 7

`--random N` takes N random actions after the scenario's own, and the same seed repeats a run exactly.
With no file, the scenario is read from standard input:

```sh
tmp/main <<'END'
version 1
  add tag
version 2
  wrap tag
  rename tag to tags
  add currency default USD

node old v1
node new v2
new: append mug tags home
new: append mug tags gift
settle
old: set mug tag kitchen
END
```

The old node only ever saw `home`, so that's all that it replaces. The output ends with:

```text
  new (v2) gets 1 edit from old
    old@3 (v1) writes kitchen to mug.tag, in place of new@1
      v1 -> v2: tag becomes a list, and the edit touches only one of its entries
      v1 -> v2: tag is renamed to tags
v1
  mug: tag = kitchen
v2
  mug: tags = [kitchen, gift], currency = USD (default)
Messages: 6 sent, 0 lost, 0 duplicated, 0 delays.
All nodes agree, in every version.
```

Every run ends that way: the nodes are restarted, the network is repaired, and each version's records
are printed. An action that a node refuses is reported, and the run goes on. The exit code is 1 for a
mistake in the scenario, and 2 for a wrong option or a file that can't be read.

## Scenarios

Words are quoted as in a shell, and `#` starts a comment. Values are text. `version 1`, `version 2`
and so on each begin a list of steps. Versions and nodes can also be added partway through.

| Step | Meaning |
|-|-|
| `add FIELD [default VALUE]`, `remove FIELD` | Adds or removes a field. |
| `default FIELD VALUE` | Adds or changes a field's default. |
| `rename FIELD to NAME` | Renames a field. |
| `wrap FIELD`, `unwrap FIELD` | Turns one value into a list, or a list into one value. |
| `map FIELD OLD to NEW [OLD to NEW]...` | Changes a value by the first pair that has it: as OLD going up, or as NEW going down. A value with no pair passes unchanged. |
| `scale FIELD by FACTOR places OLD to NEW` | Multiplies a number going up, and rounds it to NEW places. Going down, divides it and rounds to OLD. Other text passes unchanged. |

| Action | Meaning |
|-|-|
| `node NAME vN` | Starts a node with no data. |
| `NAME: set RECORD FIELD VALUE` | Writes a single value. A record exists from its first edit. |
| `NAME: append RECORD FIELD VALUE` | Adds to a list. |
| `NAME: replace RECORD FIELD POSITION VALUE` | Changes a list's entry, counting from 1. |
| `NAME: remove RECORD FIELD POSITION` | Removes a list's entry. |
| `NAME: clear RECORD FIELD` | Erases all that the node shows in a field. |
| `NAME: delete RECORD` | Erases a record, though an old node spares what it can't see. It's no longer listed, unless a value is left. |
| `NAME: upgrade vN`, `NAME: rollback vN` | Deploys a newer or an older version. |
| `NAME: crash`, `NAME: restart` | Stops a node, which loses what it hadn't saved, or starts it again. |
| `NAME: explain RECORD` | Says how each edit is translated, and whether it's shown, hidden or erased. |
| `network [loss P] [duplicate P] [delay P]` | Sets each fault's percentage. One that's left out is 0. |
| `partition NAME...`, `heal` | Cuts some nodes off from the others, or ends all such cuts. |
| `tick [COUNT]` | Lets messages make a round trip. Nothing is sent between ticks. |
| `settle` | Ticks until the running nodes that can reach each other hold the same edits. |
| `show` | Prints each node's records. |

### Writing back

Old code often saves just what it read. A `set` or `replace` that gives the very text that its node
shows for a written value with no conflict makes no edit, and answers `unchanged`. It uses no stamp,
but the node still saves what it holds. Writing a default's text is an edit, and so is settling a
conflict.

### Steps that change values

`map` and `scale` apply to each entry and each conflicting value, and to a default that was declared
before them. A number is an optional `-`, digits, and optionally a point and more digits. Arithmetic
is exact at any length, and halves round away from zero at each step. FACTOR is a number above zero,
and places are from 0 to 18.

These steps can lose detail, so a node that settles a conflict with just the text that it shows for
one of the values keeps the value behind it. In scenarios/prices.txt, v1 shows both navy and cobalt
as blue:

```text
old: set pen colour blue
  saved as old@3, keeping cobalt from v2
```

On fields with these steps, `--random` also writes values that they convert, and sometimes writes
back what's shown.

### Deleting a record

A delete is one edit, and a node refuses it unless it lists the record. From then on the record is
listed, in every version, just while it has a written value. A field whose values were erased is
empty, and one that was never edited still shows its default. `--random` makes no deletes.

On the newest version declared so far, a delete erases every value that its node holds for the record,
even those that a `remove` or an `unwrap` hides. On an earlier version it erases just what the node
shows. So it spares a field that its version lacks, and the later entries of a list that it shows as
one value. **Those keep the record listed,** and the node counts them, each entry and each conflicting
value as one:

```text
old: delete mug
  saved as old@4, sparing 2 values that v1 didn't show
```

`NAME: explain RECORD` marks them as `kept, but hidden in this version`. To finish the job, delete the
record again on the newest version. No delete erases an edit that hasn't reached its node, so such an
edit's value lists the record too.

## How it works

- A node stores and forwards each edit in the layout that it was made in, and translates it whenever
  it reads. So a deploy migrates nothing, and no default is ever stored (src/view.stet).
- Every field is a sequence of entries. A version that has it as a single value shows the first.
- An edit names the very values that it erases. Its node was showing them, unless it's a delete on
  the newest version (src/requests.stet).
- A value is converted from the version that it was written in, each time that it's read. An edit
  that keeps a value carries that value and its version beside the text that was typed.
- A node makes an edit from just the writes that still matter, so a record's long history doesn't
  slow it down (src/digest.stet).
- When two nodes write the same entry at once, every version shows both values, as `Navy | Cobalt`,
  until an edit replaces them.
- A node saves its own edit before accepting it. On each tick it saves what it has received, and
  tells the others what it holds. They reply with what it lacks (src/node.stet).

## What's proved

These hold for any declared steps, any edits, any number of nodes, and whatever the network loses,
repeats or delays. The claims are in src/guarantees.stet, and beside the code.

- **Layouts.** Each version has just the fields, shapes and defaults that its steps declare. A field
  translates to the one that the same `add` made, and to no other, even if its name is reused.
- **Values.** A value is shown after just its own field's `map` and `scale` steps between its version
  and the reader's, in order, and reversed going down. A default goes through those declared after it.
  Multiplying or dividing by a factor gives the nearest number, with halves away from zero. The rest
  of what a `map` or a `scale` does is only tested.
- **A version shows a value that was written in it as it was typed,** even if the edit settled a
  conflict and kept another version's value.
- **Writing back makes no edit,** so it changes no record, whatever other nodes are doing. That's a
  `set` or `replace` with the very text that its node shows for a written value with no conflict. Any
  other request that's accepted makes an edit. The node saves what it holds either way.
- **An edit to a field erases no written value that its node wasn't showing.** It changes no other
  field, in any version, so it can't touch one that its node's layout lacks. The values that it didn't
  see stay on show, except where a version shows only a list's first entry: there the edit may put
  another entry ahead of them. A default isn't a written value, and goes at the field's first edit.
- **An old node's delete erases just the values that it was showing.** A field that its layout lacks
  shows the same values or default as before. The node still lists the record just when its count of
  spared values is above zero. The exact count is only tested.
- **After a delete on the newest version, its node no longer lists the record.** It erases every value
  that the node holds for it, and none that hasn't reached the node. Which version was the newest at
  that line of the scenario is only tested.
- **A value that a delete erased never comes back** in any version, on a node that holds the delete.
  But **settling a conflict writes a new value.** If another node does that before the delete reaches
  it, every node ends up listing the record with that value. And a node that crashes before it saves
  another's delete shows the value until the delete is sent again.
- **Skipping a record's old writes changes nothing.** A node makes the very edit or delete that it
  would from the whole history, even after a crash.
- **Deleting one record changes no other,** nor whether another is listed.
- **A default never overrides an edit.** A field shows its default only when the node holds no edit to
  that field of that record, from any version.
- **A node's records are complete.** They have each record that it holds an edit to, except just
  those that were deleted and have no written value left. Each has every field of the layout, worked
  out from all of the node's edits to that record.
- **A rollback shows the same records.** That's for a node that takes `upgrade` and then `rollback`,
  and gets no edits between, however often it crashes and restarts after either.
- **Nodes agree.** Those that hold the same edits give exactly the same records in each version, with
  the values in the same order. Once `settle` ends, the running nodes that can reach each other hold
  the same edits. One summary and its reply, if both arrive, give a node all that another holds.
- **No edit is lost or rewritten.** An accepted edit stays on its author's disk, and no two share a
  stamp. A node only holds accepted edits, and has each author's in order and without gaps, even after
  a crash. When a run ends, every node holds every edit that was accepted.
- **A running node accepts edits,** even when it's cut off. That's for a `set`, `append` or `clear`
  that fits its layout, and a `delete` of a record that it lists. Any other delete is refused.

The proofs are about calls that return, so they don't rule out a panic or an endless `settle`. They
start from the steps and actions that a scenario was read as, and stop at a node's records, before
those become text. The disk is simulated, and a save is taken to be all or nothing.

## What's only tested

- That `settle` does end: ticks send a summary between each two nodes, and the network delivers some.
- Which nodes can reach each other, and how often each fault happens. Under `loss 100` or `delay 100`
  none can, so `settle` does nothing.
- That an edit to a field does erase what it was aimed at, and that `replace` and `remove` accept any
  position that the node shows, and pick the right entry.
- Which pair of a `map` applies, which texts are numbers, and which way and to how many places a
  `scale` goes. Also that an edit keeps the first of several values that it could keep.
- That a node never gets an edit before the ones that it erases.
- That a step which fits the layout is accepted, and one that doesn't is refused.
- Reading scenarios, the random actions, and all that's printed, including the explanations and
  a deploy's counts.
- That reading a record is no slower with more versions, an action with more records, an edit with
  more erased values in its record, or a `map` with more pairs. Each `map` or `scale` step does add to
  the cost of reading its own field.

Clusters are compared with two models in src/guarantees.tests, one of them under random faults and
write-backs. Both run on the shop's schema and on drawn ones, with deletes and with nodes that join
late. The drawn ones have `map` and `scale` steps, which the first model works out for itself. What a
delete leaves and says is also tried under random faults. Each run of the command checks at its end
that all nodes agree.

## Size

Edits are kept forever, and take about 1 KB each on each node.

| Run | Seconds |
|-|-|
| 200,000 edits to many records | 2 |
| 30,000 edits to one record's stock | 0.2 |
| 100,000 records written and then deleted | 1 |
| `--random 100000` on the shop | 3 |
| 100 versions of 500 records with 20 fields | 4 |
| The same, with a `scale` in each version | 7 |
| 200,000 edits to a field that's scaled | 2 |
| A `map` of 200,000 pairs that renumbers as many records, on three nodes | 3 |
| Scaling two numbers of a million digits | 2 |

Four things grow much faster than their size:
- **Edits to one long list,** other than `append`, since each reads the entries that are left. So does
  a delete of its record. Removing 5,000 entries one at a time takes 3 seconds.
- **Showing a record again and again,** since `show` reads its whole history. 5,000 edits to one
  record, with a `show` after each, take 3 seconds.
- **Nodes,** since each tells every other what it holds on every tick. `--random 1000` takes 6
  seconds with 50 nodes, and 60 with 100.
- **Ticks under `delay 100`,** since the messages pile up, and each is answered in the end. 10,000
  ticks take 15 seconds, and 1,000 ticks with 1,000 edits waiting take 460 MB.
