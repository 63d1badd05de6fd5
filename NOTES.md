# Notes

## Rules that must always hold
1. An old node's edit never erases fields or list entries that it can't see.
2. A default never overrides a value that someone wrote.
3. Upgrading and then rolling back, with no edits between, shows exactly the same records as before.
4. Once messages get through, nodes on the same version show the same records.
5. An edit that a node accepted is never lost or rewritten, whatever crashes or is deployed.
6. A running node accepts writes in its own layout, even when it's cut off from all the others.
7. Writing back a written value that has no conflict changes no record, whatever other nodes do at
   the same time.
8. A version shows a value that was written in it exactly as it was typed, whatever is deployed in
   between.
9. A value that a delete erased never comes back on a node that holds the delete, whatever crashes,
   is deployed or arrives twice.
10. Deleting one record changes no other.
11. Right after a delete on the newest version, its node no longer lists the record.

## Other rules
- **Versions.** Every node can read all the declared steps, so its version only decides the layout
  that it shows and writes. A node is old from the line that declares a later version, even one with
  no steps or no nodes. Every version lists the same records, even one that hides all of their edits.
- **Reused names.** A field that's removed, and later added under the same name, is a new field. The
  old values, and their `map` and `scale` steps, stay with the versions that had the old field.
- **Defaults.** A default only stands in until its field's first edit. So appending `EU` to a default
  `[US]` gives `[EU]`, and a `clear` leaves the field empty, even from an old node that never saw the
  default. A default goes through the `map` and `scale` steps that follow it, even in its own version.
- **Conflicts.** Values that are written to one entry at once conflict, even if their texts are the
  same. They're shown latest first, by Lamport time, and then in order of node name.
- **Lists.** Entries that are appended at once are ordered by Lamport time, and then by node name. An
  entry that one node removes while another changes it stays, with the changed value.
- **A list that's shown as one value** gives no sign that it has more entries. A `clear` there removes
  the first, and the node then shows the next. A value that's set where the node showed no written
  value goes before the appended entries, so it can hide them. That has two surprising results:
  - Two writes to a single value can clash with no sign of it. If one node changes an appended entry
    to `y` while another, which hasn't got it, sets `x`, both show `x`. Only a list shows `[x, y]`.
  - Old code that saves the default it read can hide a written value. If it sets its default `none`
    while a newer node appends `gift`, it ends up showing `none`, and the list is `[none, gift]`.
- **Kept values.** A `set` or `replace` that settles a conflict keeps the first value shown that has
  its very text and came through a `map` or a `scale`, even one that left the text alone. The edit's
  steps are listed, and a deploy counts it, from the version of the node that made it.
- **Deletes.** A delete of a listed record is accepted even if it erases nothing. Any value that's
  written at the same time lists the record again, even a default's text. Clearing a deleted record's
  last value unlists it, and a `clear` of one that's unlisted is accepted and leaves it so.
- **Explanations.** If several edits erased a value at once, `explain` names the last in its list.
- **A node that's down** refuses everything but a restart, including a deploy.
