# Notes

## Open questions for the owner
None.

## Rules that must always hold
1. Joining the collections gives my flat table back exactly: the same rows in the same order,
   duplicates and blanks included.
2. A split is refused while any row contradicts it, and I'm shown those rows.
3. A write through the flat shape never changes what another row shows, unless I confirm that very
   change.
4. Only I and the staff I name can see or change my table, and only I can restructure it.
5. A write that was acknowledged is never lost, and a split is never left half done.
6. Rows never share a fact because their keys are blank.
7. With a join code set, nobody gets an account without it.
8. Staff can take only themselves off a table.
9. Settling in bulk changes exactly the cells that its preview listed, or nothing at all.
10. Afterward every settled key's rows agree on those facts, and every other row is as it was.
11. A fact that's settled in bulk is one that I chose, or one that a row with that key already had.
12. A rename reaches every row of that record, and changes no other row.
13. A refused record edit changes nothing, not even the facts that were sent with a rename.
14. A record edit never picks one row's fact over another's for a new key.
15. Settling never changes the key that it settles.
16. A row that disagrees from the first page to the last is on at least one page. In a preview, its key is.

## Other rules that a user would notice
- A cell is text or null. A JSON number is refused, so that 1.50 and 007 stay as they were written.
- Cells are compared exactly: case and spaces count, and null isn't "".
- In CSV, an empty cell is null unless it's in quotes. A blank line is skipped, unless the table has
  one column. A download is exact, so it doesn't defuse spreadsheet formulas.
- Columns need different names of 1 to 200 bytes, and are fixed at upload.
- Rows are numbered from 1 in the order that they came, and a number is never used again.
- A fact that only one row shows isn't shared, so editing it needs no confirmation.
- A record lasts only while a row uses it: it comes with its first row, and goes with its last.
- A key is blank if any of its cells is null or "". A space isn't blank.
- A row with a blank key never contradicts that split, and is never among its disagreements. To the
  proposals, its key doesn't repeat. Settling a blank key gets 409 `blank_key`, even if no row has it.
- Each row with a blank key has a record of its own, which is listed, edited and counted like any
  other. The row's other keys work as usual.
- A new row with a blank key takes no facts from that collection. A row whose key becomes blank keeps
  the facts that the write doesn't name, as its own. If a write to another row blanks it, it keeps
  them all.
- Rows that were stored under one blank-keyed record stay listed under it, and an edit of that record
  reaches them all, even one that gives it another blank key. A flat write, a settlement or another
  record's rename that changes such a row's facts there moves that row alone to a new record. So does an
  undo that gives it other facts than the record's first row. To give each row its own, undo the split
  and apply it again. Proposals count each such row as a record.
- A fact that a flat write doesn't name follows the row's key. So an order that's moved to a known
  customer gets their address, and one that's moved to a new customer keeps its own. In a new row,
  any other cell that's left out is null.
- If a confirmed fact is itself a key, such as a zip code, what it determines follows on every
  affected row. The warning lists all those rows, and its `relinked_rows` shows each cell that would
  change in the first 20.
- A confirmation lapses if the record, the set of affected rows, or anything that would follow on
  those rows through another collection has changed since the warning. The caller then gets a new
  warning.
- Editing a record in its collection needs no confirmation, even to rename its key. A blank key is never
  `key_taken`.
- A record with several rows can't be renamed to a blank key, and gets 409 `blank_key`. One with one row
  can.
- A rename gets 409 `affects_other_rows` if the renamed column is a fact that other rows share. With taxes
  by item and zip, and the zip a customer's fact, renaming (tea, 100) would move Ann's jam order too.
- A rename to a key that another collection knows isn't a merge. The rows move to that key and take its
  facts, as in a flat write.
- A record of another collection that has the renamed column in its key is renamed too, and keeps its
  number, if all its rows go and its new key is free. Otherwise the rows follow their key.
- A rename is refused for 400, `key_taken` or `blank_key` before `affects_other_rows` or 413.
- A record edit gets `contradicted` after those 409s, and before 413, unless its rows would pass the limit
  on text by themselves. It shows the first 20 versions, from every collection in which they'd disagree.
- Settling needs no confirmation, and is refused if it would change a row with another key. If a
  settled fact is itself a key, what it determines follows, as in a flat write. Where several rows
  come to a key that's new, they all get the first one's facts.
- Settling gets 409 `changes_key` if the key itself would follow the facts, as the city Rye would if it
  were given Ely's zip code. Any other refusal comes first, even 413.
- In a bulk settlement, a choice or a skip names exactly the key's columns, in any order, and a choice
  names at least one of the facts and nothing else. A blank key has no entry.
- Naming a key that staff have since fixed gets 409 `nothing_to_settle`, whatever the code. If it was a
  skipped key, take it out of the request, and the same code works.
- A bulk settlement's refusals come in the order 400, `nothing_to_settle`, 413 and `plan_changed`.
- A table's limits apply to the result of the whole plan, so one entry may use the room that a later one
  frees. But once one key's new rows pass the limit on text by themselves, the plan gets 413, unless
  one of the rows so far has given a reason to leave that key.
- A preview's changes are in the order of the table's columns, whatever order `facts` has.
- A record keeps its number if one entry takes its last row away and another gives it a row.
- A plan's code depends only on the table and on the cells that change, so another request that makes
  the same changes can use it. A plan that changes nothing needs its code too.
- A proposal never has a key that doesn't repeat, or a column that's the same in every row. A key has
  to remove over half of a column's variation, and a pair has to do clearly better than either of its
  columns alone. Proposals are alternatives, so ask again after applying one.
- The base and each collection are searched by themselves, so no proposal has a key that spans two
  of them. In a collection, the tolerance and `repeated_cells` count records, but `rows_to_settle`
  counts flat rows.
- Where a key fits all of a collection's facts, it's proposed without the one for which the most records
  would have to change, or on a tie the last in the table. A collection's only fact isn't proposed.
- A split may take its facts from an existing collection, but can't empty it or make a circle.
  Undoing a split returns its facts to the base, unless a collection has its whole key, with at least
  one column of it as a fact. Then they go there, or all to the base if the rows would contradict that.
  So an undo needn't put facts back where they came from.
- A `next` belongs to one list of one table: the rows, the base, a collection by its name and key, or the
  disagreements or the preview of certain columns, in whatever order they're named. A preview with
  `only=left` is another list, but one with other `choices`, `skip` or `majority` isn't.
- After an edit, the pages of disagreements may go back to the start of the key that they'd reached, or
  to the very start. So may a preview's. The disagreements go back to the very start only if a row was
  deleted or its key changed.
- A write that takes over 10 s gives way to any other that's waiting, and gets 503.
- A request gets 120 s. The slowest write may need more, and then gets 503.
- A write within a table that's repeated under an idempotency key gets the first reply, or 404 if its
  caller has since lost the table.
- Anyone can sign up, unless `JOIN_CODE` is set and not empty. Then a request without exactly that code
  gets 403 `join_code_required`, whether or not its name is taken. The code is never logged.
  Wrong codes aren't slowed down.
- Staff may take themselves off a table. They get 403 for any other id, on the staff or not.
- An account can't be deleted while it owns tables.
- A deleted table is out of reach at once, and its rows are erased in the background.
