# Notes

## Open questions
None.

## Rules that must always hold
1. An old node's edit never erases fields or list entries that it can't see.
2. A default never overrides a value that someone wrote.
3. Upgrading and then rolling back, with no edits between, shows exactly the same records as before.
4. Once messages get through, nodes on the same version show the same records.
5. An edit that a node accepted is never lost or rewritten, whatever crashes or is deployed.
6. A running node accepts writes in its own layout, even when it's cut off from all the others.
7. Writing back a written value that has no conflict changes no record, whatever other nodes do at
   the same time.
8. A version shows a value that was written in it exactly as it was typed, whatever is deployed in
   between.
9. A value that a delete erased never comes back on a node that holds the delete, whatever crashes,
   is deployed or arrives twice.
10. Deleting one record changes no other.
11. Right after a delete on the newest version, its node no longer lists the record.

## Other rules
- Every node can read all the declared steps, as from a schema registry. A node's version only
  decides the layout that it shows and writes.
- An old node's delete erases what a `clear` of each of its fields would, but a field that was never
  edited keeps its default. A delete is accepted for any record that the node lists, even if it erases
  nothing.
- A node is old from the line that declares a later version, even one that has no steps or no nodes.
- A node that crashes before it saves another's delete may list the record until it's sent again.
- A value that's written at the same time as a delete stays, and so the record is listed. That's so
  even if it only settled a conflict, or had a default's text.
- Once a record has been deleted, it's listed just while it has a written value. So clearing its last
  value unlists it again, and a `clear` of a record that isn't listed is accepted and leaves it so.
- If several edits erased a value at once, `explain` names the last of them in its list.
- Clearing a field counts as writing it, so its default doesn't come back. That's so even on an old
  node that showed the field as unset, and never saw the default.
- On a node that sees only the first entry of a list, `clear` removes that entry, and the node then
  shows the next.
- A default only stands in until the field's first edit, so appending `EU` to a default `[US]` gives
  `[EU]`.
- A version with a single value gives no sign that the list has more entries.
- A field that's removed, and later added under the same name, is a new field. The old values stay
  with the versions that had the old field, and so do its `map` and `scale` steps.
- Entries that are appended at the same time are ordered by Lamport time, and then by node name. A
  value that an old node sets in a field that it saw as empty goes before them.
- An entry that one node removes while another changes it stays, with the changed value.
- Values that conflict are shown latest first, by Lamport time, and then in order of node name.
- Two nodes that write the same value at once still conflict, and it's shown twice.
- A record that's listed is listed in every version, even one that hides all of its edits.
- A node that's down refuses everything but a restart, including a deploy.
- A value goes through each `map` and `scale` step of its field between the version that it was
  written in and the reader's, and is rounded at each. A default goes through those that are declared
  after it, even in its own version.
- A `set` or `replace` that settles a conflict with the very text shown for one of its values keeps
  that value and its version, if such a step lies between that version and the node's. The step needn't
  have changed the text. Of several such values, it keeps the first shown.
- An edit that keeps a value is still its own node's. Its steps are listed, and a deploy counts it,
  from that node's version.
