# together

Simulates replicas that run different versions of a record's layout. They all keep accepting writes
through upgrades, rollbacks, crashes and unreliable messages, and converge through the steps that you
declare between versions. The command prints each version's records, and explains every translation.

## Running it

    stet build
    tmp/main scenarios/shop.txt
    tmp/main scenarios/shop.txt --random 500 --seed 7

`--random N` takes N random actions after the scenario's own, and the same seed repeats a run exactly.
With no file, the scenario is read from standard input:

```sh
tmp/main <<'END'
version 1
  add tag
version 2
  wrap tag
  rename tag to tags
  add currency default USD

node old v1
node new v2
new: append mug tags home
new: append mug tags gift
settle
old: set mug tag kitchen
END
```

The old node only ever saw `home`, so that's all that it replaces. The output ends with:

```text
  new (v2) gets 1 edit from old
    old@3 (v1) writes kitchen to mug.tag, in place of new@1
      v1 -> v2: tag becomes a list, and the edit touches only one of its entries
      v1 -> v2: tag is renamed to tags
v1
  mug: tag = kitchen
v2
  mug: tags = [kitchen, gift], currency = USD (default)
Messages: 6 sent, 0 lost, 0 duplicated, 0 delays.
All nodes agree, in every version.
```

Every run ends that way: the nodes are restarted, the network is repaired, and each version's records
are printed. An action that a node refuses is reported, and the run goes on. The exit code is 1 for a
mistake in the scenario, and 2 for a wrong option or a file that can't be read.

## Scenarios

Words are quoted as in a shell, and `#` starts a comment. Values are text. `version 1`, `version 2`
and so on each begin a list of steps. Versions and nodes can also be added partway through.

| Step | Meaning |
|-|-|
| `add FIELD [default VALUE]`, `remove FIELD` | Adds or removes a field. |
| `default FIELD VALUE` | Adds or changes a field's default. |
| `rename FIELD to NAME` | Renames a field. |
| `wrap FIELD`, `unwrap FIELD` | Turns one value into a list, or a list into one value. |

| Action | Meaning |
|-|-|
| `node NAME vN` | Starts a node with no data. |
| `NAME: set RECORD FIELD VALUE` | Writes a single value. A record exists from its first edit. |
| `NAME: append RECORD FIELD VALUE` | Adds to a list. |
| `NAME: replace RECORD FIELD POSITION VALUE` | Changes a list's entry, counting from 1. |
| `NAME: remove RECORD FIELD POSITION` | Removes a list's entry. |
| `NAME: clear RECORD FIELD` | Erases all that the node shows in a field. |
| `NAME: upgrade vN`, `NAME: rollback vN` | Deploys a newer or an older version. |
| `NAME: crash`, `NAME: restart` | Stops a node, which loses what it hadn't saved, or starts it again. |
| `NAME: explain RECORD` | Says how each edit is translated, and whether it's shown, hidden or erased. |
| `network [loss P] [duplicate P] [delay P]` | Sets each fault's percentage. One that's left out is 0. |
| `partition NAME...`, `heal` | Cuts some nodes off from the others, or ends all such cuts. |
| `tick [COUNT]` | Lets messages make a round trip. Nothing is sent between ticks. |
| `settle` | Ticks until the running nodes that can reach each other hold the same edits. |
| `show` | Prints each node's records. |

## How it works

- A node stores and forwards each edit in the layout that it was made in, and translates it whenever
  it reads. So a deploy migrates nothing, and no default is ever stored (src/view.stet).
- Every field is a sequence of entries. A version that has it as a single value shows the first.
- An edit names the very values that it erases, which its node was showing (src/requests.stet).
- When two nodes write the same entry at once, every version shows both values, as `Navy | Cobalt`,
  until an edit replaces them.
- A node saves its own edit before accepting it. On each tick it saves what it has received, and
  tells the others what it holds. They reply with what it lacks (src/node.stet).

## What's proved

For any declared steps and any edits (src/guarantees.stet, and the claims beside the code):

- An edit changes no field but its own, in any version, so it can't touch one that its node doesn't
  have. A list keeps every value that the editing node wasn't showing.
- A field shows its default only when the node holds no edit to that field, from any version.
- A node that's upgraded and rolled back, with nothing between, shows exactly the same records.
- Nodes that hold the same edits show the same values in each field, however those edits arrived.
- A node saves an edit before it accepts it, and no crash, deploy or message loses or changes an edit
  that the node has saved.
- A `set`, `append` or `clear` that fits the node's layout is never refused as invalid.

The proofs are about one node's rules, and calls that don't panic. The disk is simulated, and a save
is taken to be all or nothing.

## What's only tested

- That every edit reaches every node once messages get through, and that nodes put values in the same
  order. Each run also checks at its end that all nodes agree.
- That an edit does erase what it was aimed at, and that `replace` and `remove` pick the right entry.
- That a rollback shows the same records when the node crashed in between, and that a node accepts
  edits while it's cut off.
- Each version's layout, the network, reading scenarios, and all that's printed.

Clusters under random faults are compared with two models, in src/guarantees.tests.

## Size

Edits are kept forever. An edit reads its record's whole history, and a crash or a deploy reads the
node's. So 200,000 edits to many records take about 3 seconds, and so do 5,000 to a single record.
`--random 20000` takes about 5 seconds, and `--random 100000` about 150.
