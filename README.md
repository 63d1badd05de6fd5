# together

An online retailer deploys so often that several versions of its product record are always live. That
puts its data at risk. A server that still runs old code can read a product, save it, and wipe out a
field or a list entry that only the new code knows about.

`together` simulates servers that follow rules which prevent that. You declare the steps between
versions, such as renaming a field or turning one value into a list, and you say what happens: edits,
upgrades, rollbacks, crashes and lost messages. It prints the records as each version shows them, and
explains how every edit was translated. It makes three promises, and [each is proved](#whats-proved):

1. An old node's edit never erases fields or list entries that it can't see.
2. A default never overrides a value that someone wrote.
3. Upgrading and then rolling back, with no edits between, shows exactly the same records as before.

## Running it

Run `stet build` to make the program, tmp/main. Then give it a *scenario*, which declares the versions
and lists the actions. In this one, version 2 turns a product's one tag into a list of tags:

```sh
tmp/main <<'END'
version 1
  add tag
version 2
  wrap tag
  rename tag to tags
  add currency default USD

node old v1
node new v2
new: append mug tags home
new: append mug tags gift
settle
old: set mug tag kitchen
END
```

It prints each action, with its answer indented below it:

```text
node old v1
node new v2
new: append mug tags home
  saved as new@1
new: append mug tags gift
  saved as new@2
settle
  old (v1) gets 2 edits from new
    new@1 (v2) appends home to mug.tags
      v2 -> v1: tags is renamed to tag
      v2 -> v1: tag becomes a single value, which is the list's first entry
    new@2 (v2) appends gift to mug.tags
      v2 -> v1: tags is renamed to tag
      v2 -> v1: tag becomes a single value, which is the list's first entry
old: set mug tag kitchen
  saved as old@3
The end: every node is running, and the network is repaired.
  new (v2) gets 1 edit from old
    old@3 (v1) writes kitchen to mug.tag, in place of new@1
      v1 -> v2: tag becomes a list, and the edit touches only one of its entries
      v1 -> v2: tag is renamed to tags
v1
  mug: tag = kitchen
v2
  mug: tags = [kitchen, gift], currency = USD (default)
Messages: 6 sent, 0 lost, 0 duplicated, 0 delays.
All nodes agree, in every version.
```

The old node only ever saw `home`, so that's all that it replaces, and `gift` is still there. The
output and the rest of this page use these words:

- A **node** is one simulated server. It runs one version, and has its own copy of the records.
- A version's **layout** is the fields that it has, with their defaults, and which of them are lists.
- A node **holds** an edit once it has made or received it, even if its version can't show it. It
  **lists** a record if `show` would print it.
- A **stamp** such as `old@3` names an edit. It has the node that made the edit, and a number that's
  one more than the highest that the node then held. That number is the edit's Lamport time.

Every run ends as that one does: the nodes are restarted, the network is repaired, and each version's
records are printed. If a node refuses an action, the program says why and goes on. The exit code is 1
for a mistake in the scenario, and 2 for a wrong option or a file that can't be read.

You can also name a scenario's file. `--random N` takes N random actions after the scenario's own, and
the same seed repeats a run exactly:

    tmp/main scenarios/shop.txt
    tmp/main scenarios/shop.txt --random 500 --seed 7

## Writing a scenario

A scenario has one step or action on each line. Words are quoted as in a shell, `#` starts a comment,
and every value is text. The lines `version 1`, `version 2` and so on each begin a list of steps. You
can also add versions and nodes partway through.

| Step | Meaning |
|-|-|
| `add FIELD [default VALUE]`, `remove FIELD` | Adds or removes a field. |
| `default FIELD VALUE` | Adds or changes a field's default. |
| `rename FIELD to NAME` | Renames a field. |
| `wrap FIELD`, `unwrap FIELD` | Turns one value into a list, or a list into one value. |
| `map FIELD OLD to NEW [OLD to NEW]...` | Changes a value by the first pair that has it: as OLD going up, or as NEW going down. A value with no pair passes unchanged. |
| `scale FIELD by FACTOR places OLD to NEW` | Multiplies a number going up, and rounds it to NEW places. Going down, divides it and rounds to OLD. Other text passes unchanged. |

| Action | Meaning |
|-|-|
| `node NAME vN` | Starts a node with no data. |
| `NAME: set RECORD FIELD VALUE` | Writes a single value. A record exists from its first edit. |
| `NAME: append RECORD FIELD VALUE` | Adds to a list. |
| `NAME: replace RECORD FIELD POSITION VALUE` | Changes a list's entry, counting from 1. |
| `NAME: remove RECORD FIELD POSITION` | Removes a list's entry. |
| `NAME: clear RECORD FIELD` | Erases all that the node shows in a field. |
| `NAME: delete RECORD` | Erases a record, though an old node spares what it can't see. It's no longer listed, unless a value is left. |
| `NAME: upgrade vN`, `NAME: rollback vN` | Deploys a newer or an older version. |
| `NAME: crash`, `NAME: restart` | Stops a node, which loses what it hadn't saved, or starts it again. |
| `NAME: explain RECORD` | Says how each edit is translated, and whether it's shown, hidden or erased. |
| `network [loss P] [duplicate P] [delay P]` | Sets each fault's percentage. One that's left out is 0. |
| `partition NAME...`, `heal` | Cuts some nodes off from the others, or ends all such cuts. |
| `tick [COUNT]` | Lets messages make a round trip. Nothing is sent between ticks. |
| `settle` | Ticks until the running nodes that can reach each other hold the same edits. |
| `show` | Prints each node's records. |

### Conflicts and writing back

When two nodes write to the same field or list entry, and neither has the other's edit, they *conflict*.
The record then shows both, as in `Navy | Cobalt`, until an edit settles the conflict by replacing
them. If any version has the field as a list, one can hide the other instead, as NOTES.md describes.

Old code often saves just what it read, which is called *writing back*. A `set` or `replace` that
gives the very text that its node shows for a written value with no conflict makes no edit, and
answers `unchanged`. It uses no stamp, but the node still saves what it holds. Writing a default's
text is an edit, and so is settling a conflict.

### Steps that change values

`map` and `scale` apply to each entry and each conflicting value, and to a default that was declared
before them. A number is an optional `-`, digits, and optionally a point and more digits. Arithmetic
is exact at any length, and halves round away from zero at each step. FACTOR is a number above zero,
and places are from 0 to 18.

These steps can lose detail, so a node that settles a conflict with just the text that it shows for
one of the values keeps the value behind it. In scenarios/prices.txt, v1 shows both navy and cobalt
as blue:

```text
old: set pen colour blue
  saved as old@3, keeping cobalt from v2
```

On fields with these steps, `--random` also writes values that they convert, and sometimes writes
back what's shown.

### Deleting a record

A delete is one edit, and a node refuses it unless it lists the record. From then on the record is
listed, in every version, just while it has a written value. A field whose values were erased is
empty, and one that was never edited still shows its default. `--random` makes no deletes.

On the newest version declared so far, a delete erases every value that its node holds for the record,
even those that a `remove` or an `unwrap` hides. On an earlier version it erases just what the node
shows, as a `clear` of each edited field would. So it spares a field that its version lacks, and the
later entries of a list that it shows as one value. **Those keep the record listed,** and the node
counts them, each entry and each conflicting value as one:

```text
old: delete mug
  saved as old@4, sparing 2 values that v1 didn't show
```

`NAME: explain RECORD` marks them as `kept, but hidden in this version`. To finish the job, delete the
record again on the newest version. No delete erases an edit that hasn't reached its node, so such an
edit's value lists the record too.

## What's proved

The proofs cover any declared steps, any edits and any number of nodes, whatever the network loses,
repeats or delays. `stet prove` checks them, and src/guarantees.stet lists them by rule.

They're about calls that return, so they don't rule out a panic or an endless `settle`. They start
from the steps and actions that a scenario was read as, and stop at a node's records, before those
become text. The disk is simulated, and a save is taken to be all or nothing.

### The three promises

1. **An old node's edit never erases what it can't see.** An edit to a field erases no written value
   that its node wasn't showing, and changes no other field in any version. An old node's delete
   erases just the values that it was showing, and leaves alone each field that its layout lacks.
   Unseen values also stay on show after an edit to a field, except in a version that shows only a
   list's first entry. There the edit may put another entry ahead of them.
2. **A default never overrides a value that someone wrote.** A field shows its default only when the
   node holds no edit to that field of that record, from any version. A default isn't itself a written
   value, so it goes at the field's first edit.
3. **A rollback shows the same records.** That's proved for a node that takes `upgrade` and then
   `rollback`, and gets no edits between, however often it crashes and restarts after either.

### Nodes agree, and lose nothing

Nodes that hold the same edits show exactly the same records in each version, in the same order. Once
`settle` ends, the running nodes that can reach each other do hold the same edits. One message and its
reply, if both arrive, give a node all that another holds.

An accepted edit stays on its author's disk, is never rewritten, and has a stamp of its own. A node
holds only accepted edits, and has each author's in order and without gaps, even after a crash. When
a run ends, every node holds them all.

A running node accepts a `set`, `append` or `clear` that fits its layout, even when it's cut off. It
accepts a `delete` just when it lists the record. Although it skips a record's old edits for speed, it
accepts nothing that it would refuse after reading them all, and it makes the very same edit.

### Records show what was written

Each version has just the layout that its steps declare. A field translates only to the one that the
same `add` made, even if its name is reused. A node lists each record that it holds an edit to, unless
that was deleted and has no written value left. Each field is worked out from all of those edits.

A version shows a value that was written in it just as it was typed, even if the edit kept another
version's value. Other versions show it after just its own field's `map` and `scale` steps between the
two, in order, and reversed going down. A default goes through those that are declared after it.
Multiplying or dividing by a factor gives the nearest number, with halves away from zero.

Writing back makes no edit, so it changes no record, whatever other nodes are doing. Any other change
that a node accepts does make an edit. The node saves what it holds either way.

### Deletes

After a delete on the newest version, its node no longer lists the record. That delete erases every
value that the node holds for the record, and none that hasn't reached it. An old node goes on listing
the record just when its count of spared values is above zero. Deleting one record changes no other,
nor whether another is listed.

A value that a delete erased never comes back in any version, on a node that holds the delete. That
leaves two ways to see it again. Settling a conflict writes a new value, so if another node does that
before the delete reaches it, every node ends up listing the record with that value. And a node that
crashes before it saves another's delete shows the value until the delete is sent again.

## What's only tested

- **Settling.** Tests check that `settle` ends, which nodes can reach each other, and how often each
  fault happens. Under `loss 100` or `delay 100` none can, so `settle` does nothing. They also check
  that a node never gets an edit before the ones that it erases.
- **Edits.** Tests check that an edit to a field does erase what it was aimed at. They check that
  `replace` and `remove` accept just the positions that the node shows, and pick the right entry.
- **Deletes.** Tests check the exact count of spared values, and which version was the newest at that
  line of the scenario.
- **Steps.** Tests check that a step is accepted just when it fits the layout. They check which pair of
  a `map` applies, which texts are numbers, and which way and to how many places a `scale` goes. They
  also check that an edit keeps the first of several values that it could keep.
- **Input and output.** Reading scenarios and drawing random actions are only tested. So is all that's
  printed, including the explanations and a deploy's counts.
- **Speed.** Tests check that reading a record is no slower with more versions, an action with more
  records, an edit with more erased values in its record, or a `map` with more pairs. Each `map` or
  `scale` step does add to the cost of reading its own field.

`stet test --scripts` runs the tests. They compare clusters with the two models in src/models, one of
them under random faults and write-backs. Both run on a shop's steps and on random ones, with deletes
and with nodes that join late, and the first works out `map` and `scale` steps for itself. What a
delete leaves and says is also tried under random faults, and src/transcripts has whole runs by
subject. Each run of the command checks at its end that all nodes agree.

## How it works

- A node stores and forwards each edit in the layout that it was made in (src/writes.stet), and
  translates it whenever it reads. So a deploy migrates nothing, and no default is ever stored.
- Every field is a sequence of entries, and a version that has it as a single value shows the first.
  A value is converted from the version that it was written in each time it's read (src/view.stet).
- An edit names the very values that it erases. Its node was showing them, unless it's a delete on
  the newest version (src/requests.stet).
- A node saves its own edit before accepting it. On each tick it saves what it has received, and
  tells the others what it holds. They reply with what it lacks (src/node.stet).
- A node makes an edit from a record's digest, which has just the edits that still matter, so a long
  history doesn't slow it down (src/digest.stet, and the cache in src/digests.stet).
- src/simulation.stet takes the actions, src/effects.stet says what each has to do, and
  src/answers.stet words the answers.

NOTES.md has the rules that must always hold, and the finer ones that this page leaves out.

## Size

Edits are kept forever, and take about 1 KB each on each node. These runs take about this long:

| Run | Seconds |
|-|-|
| 200,000 edits to many records | 2 |
| 30,000 edits to one record's stock | 0.2 |
| 100,000 records written and then deleted | 1 |
| `--random 100000` on the shop | 3 |
| 100 versions of 500 records with 20 fields | 4 |
| The same, with a `scale` in each version | 7 |
| 200,000 edits to a field that's scaled | 2 |
| A `map` of 200,000 pairs that renumbers as many records, on three nodes | 3 |
| Scaling two numbers of a million digits | 2 |

Four things grow much faster than their size:
- **Edits to one long list,** other than `append`, since each reads the entries that are left. So does
  a delete of its record. Removing 5,000 entries one at a time takes 3 seconds.
- **Showing a record again and again,** since `show` reads its whole history. 5,000 edits to one
  record, with a `show` after each, take 3 seconds.
- **Nodes,** since each tells every other what it holds on every tick. `--random 1000` takes 6
  seconds with 50 nodes, and 60 with 100.
- **Ticks under `delay 100`,** since the messages pile up, and each is answered in the end. 10,000
  ticks take 15 seconds, and 1,000 ticks with 1,000 edits waiting take 460 MB.
