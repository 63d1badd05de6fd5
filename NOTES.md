# Notes

## Open questions
- **How does an old node learn the steps of a newer version?** The spec doesn't say. Here the
  declared steps are data that every node can read, as from a schema registry. A node's version
  only decides the layout that it shows and writes.
- **What should clearing a field do on a node that sees only the first entry of a list?** It can't
  empty the list without erasing entries that it can't see. So it removes that one entry, and the
  node then shows the next.
- **Is a default part of a list that someone appends to?** Here it isn't. A default only stands in
  until the field's first edit, so appending `EU` to a default `[US]` gives `[EU]`. Keeping it would
  show an old node the default in place of the only value that anyone wrote.
- **Should an old node's `clear` of a field that it shows as unset end a newer version's default?**
  Here it does, as any edit does, though that node never saw the default: `[US] (default)` becomes
  `[]`. The alternative is to ignore a `clear` that changes nothing on its own node.
- **Should a version with a single value say when the list has more?** Here it doesn't. If two old
  nodes set the field at once, and one saw it as empty while the other replaced an appended entry,
  lists show both values. Both old nodes show only the first, with no sign of a conflict, until it's
  cleared. The alternative is a mark such as `home (and 1 more)`.
- **How large can a run be?** The spec gives no sizes, and README.md lists three that are slow. Many
  edits to one record would be quick if nodes stored each field's current values, which they don't,
  so that a deploy has nothing to migrate. The other two need a different network: nodes that tell
  only a few others on each tick, and messages that expire.
- **Can a whole record be deleted?** Not here: the spec doesn't ask for it, and an old node that did
  so would erase fields that it can't see. Fields are cleared one at a time.

## Rules that must always hold
1. An old node's edit never erases fields or list entries that it can't see.
2. A default never overrides a value that someone wrote.
3. Upgrading and then rolling back, with no edits between, shows exactly the same records as before.
4. Once messages get through, nodes on the same version show the same records.
5. An edit that a node accepted is never lost or rewritten, whatever crashes or is deployed.
6. A running node accepts writes in its own layout, even when it's cut off from all the others.

## Other rules
- Clearing a field counts as writing it, so its default doesn't come back.
- A field that's removed, and later added under the same name, is a new field. The old values stay
  with the versions that had the old field.
- Entries that are appended at the same time are ordered by Lamport time, and then by node name. A
  value that an old node sets in a field that it saw as empty goes before them.
- An entry that one node removes while another changes it stays, with the changed value.
- Values that conflict are shown latest first, by Lamport time, and then in order of node name.
- Two nodes that write the same value at once still conflict, and it's shown twice.
- A record is listed in every version, even one that hides all of its edits.
- A node that's down refuses everything but a restart, including a deploy.
