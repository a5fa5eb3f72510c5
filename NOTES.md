# Notes

## Rules that must always hold
1. Joining the collections gives my flat table back exactly: the same rows in the same order,
   duplicates and blanks included.
2. A split is refused while any row contradicts it, and I'm shown those rows.
3. A write through the flat shape never changes what another row shows, unless I confirm that very
   change.
4. Only I and the staff I name can see or change my table, and only I can restructure it. Staff can take
   only themselves off it.
5. A write that was acknowledged is never lost, and a split is never left half done.
6. Rows never share a fact because their keys are blank.
7. With a join code set, nobody gets an account without it.
8. Settling in bulk changes exactly the cells that its preview listed, or nothing at all. Afterward every
   settled key's rows agree on those facts, and every other row is as it was.
9. A fact that's settled in bulk is one that I chose, or one that a row with that key already had.
10. Settling never changes the key that it settles.
11. A rename reaches every row of that record, and changes no other row.
12. A refused record edit changes nothing, not even the facts that were sent with a rename.
13. A record edit never picks one row's fact over another's for a new key.
14. A row that disagrees from the first page to the last is on at least one page. In a preview, its key is.

## Other rules that a user would notice

### Cells and rows
- A cell is text or null, and cells are compared exactly: case and spaces count, and null isn't "". A
  JSON number is refused, so that 1.50 and 007 stay as they were written.
- In CSV, an empty cell is null unless it's in quotes. A blank line is skipped, unless the table has
  one column. A download is exact, so it doesn't defuse spreadsheet formulas.
- Columns need different names of 1 to 200 bytes, and are fixed at upload.
- Rows are numbered from 1 in the order that they came, and a number is never used again.
- A record lasts only while a row uses it: it comes with its first row, and goes with its last.

### Blank keys
- A row with a blank key never contradicts that split, and is left out of its disagreements and plans. To
  the proposals, its key doesn't repeat. Its record is listed, edited and counted like any other, and its
  other keys work as usual. A space isn't blank.
- A new row takes no facts by a blank key. A row whose key becomes blank keeps the facts that the write
  doesn't name, or all of them if the write was to another row.
- An earlier release may have stored several rows under one blank-keyed record. They stay under it, and an
  edit of that record reaches them all, even one that gives it another blank key. Any other write that
  changes such a row's facts there moves that row alone to a new record, and so does an undo that gives
  it other facts than the record's first row. Proposals count each such row as a record. To part them
  all, undo the split and apply it again.

### Flat writes
- A fact that a write doesn't name follows the row's key. So an order that's moved to a known customer
  gets their address, and one that's moved to a new customer keeps its own. In a new row, any other cell
  that's left out is null.
- If a changed fact is itself a key, such as a zip code, what it determines follows on every affected
  row. That holds for record edits and settling too.
- A fact that only one row shows needs no confirmation. Otherwise the warning lists all the affected
  rows, and its `relinked_rows` shows each cell that would change in the first 20 whose keys change.
- A confirmation lapses if the record, the set of affected rows, or anything that would follow on those
  rows has changed since the warning. The caller then gets a new warning.

### Record edits
- One edit may name any of the record's key columns and facts, and needs no confirmation. A renamed record
  keeps its number and its rows, and a row that's then added with the old key starts a new record.
- A rename isn't a merge. If it brings rows to a key that another collection knows, they take that key's
  facts, so renaming the price (P1, S) to (P2, S) gives its rows P2's product name. But that collection's
  record is renamed too, and keeps its number, if all its rows go and its new key is free.
- The refusals come in this order. The third to the fifth are only for a rename.
  1. 400 `bad_request`, for a column that the table doesn't have.
  2. 400 `not_a_fact`, for one of the table's columns that isn't in this collection.
  3. 409 `key_taken`, if another record of this collection has the new key. A blank key is never taken.
  4. 409 `blank_key`, if the record has several rows and its key would become blank.
  5. 409 `affects_other_rows`, if a renamed column is a fact that other rows share. With taxes by item and
     zip, and the zip a customer's fact, renaming (tea, 100) would move Ann's jam order too.
  6. 409 `contradicted`, if rows with different facts would come to one key that's new to another
     collection. It shows the first 20 versions, from every collection in which they'd disagree.
  7. 413, for the table's limits. It comes before `contradicted` if the record's rows would pass the limit
     on text by themselves. Once a rename's first rows pass a limit, the rest aren't tried for
     `affects_other_rows`.

### Settling
- Settling a key needs no confirmation. Where several rows come to another key that's new, they all get
  the first one's facts.
- It gets 409 `blank_key` for a blank key, even if no row has it, and 409 `affects_other_rows` if it would
  change a row with another key. Last of all, even after 413, it gets 409 `changes_key` if the key itself
  would follow the facts, as the city Rye would if it were given Ely's zip code.
- A plan has an entry for each key with disagreements, in the order of their first rows. Each does what
  settling that key would do to the table as the earlier ones left it. A record keeps its number if one
  entry takes its last row away and another gives it a row.
- Each fact is voted on by itself, and each row has a vote unless its cell is null or "". With no votes,
  the first row's cell wins.
- A choice or a skip names exactly the key's columns, in any order, and no key is named twice. A choice
  names at least one of the facts and nothing else, and may make them blank.
- A settled entry's changes are in the order of the table's columns, and include the cells that follow.
  Any other entry has the first reason that applies, of `skipped`, `no_majority`, `affects_other_rows` and
  `changes_key`.
- A plan's code depends only on the table and on the cells that change, from what and to what. So it
  outlasts other edits, and another request that makes the same changes can use it. A plan that changes
  nothing needs its code too.
- A plan's refusals come in this order.
  1. 400, for a request that doesn't fit the table or the rules above.
  2. 409 `nothing_to_settle`, for a choice or a skip whose key has no entry, as when staff have since
     fixed it. If it was a skip, take it out, and the same code works.
  3. 413, if the whole plan's result would pass the table's limits, so one entry may use the room that a
     later one frees. It also comes once one key's new rows pass the limit on text by themselves, unless
     one of the rows so far has given a reason to leave that key.
  4. 409 `plan_changed`, for a missing or stale code.

### Proposals and splits
- A proposal never has a key that doesn't repeat, or a column that's the same in every row. A key has
  to remove over half of a column's variation, and a pair has to do clearly better than either of its
  columns alone. Proposals are alternatives, so ask again after applying one.
- The base and each collection are searched by themselves, so no proposal has a key that spans two
  of them. In a collection, the tolerance and `repeated_cells` count records, but `rows_to_settle`
  counts flat rows.
- A split may take its facts from an existing collection, but can't empty it or make a circle. So a key
  that fits all of a collection's facts is proposed without the one for which the most records would have
  to change, or on a tie the last in the table. A collection's only fact isn't proposed.
- Undoing a split returns its facts to the base, unless a collection has its whole key, with at least
  one column of it as a fact. Then they go there, or all to the base if the rows would contradict that.
  So an undo needn't put facts back where they came from.

### Pages
- A `next` belongs to one list of one table: the rows, the base, a collection by its name and key, or the
  disagreements or the preview of certain columns, in whatever order they're named. A preview with
  `only=left` is another list, but one with other `choices`, `skip` or `majority` isn't.
- A `next` keeps working after writes and restarts, and an empty `from` is the first page. Any other
  `from` gets 400 `bad_request`.
- After an edit, the pages of disagreements or of a preview may go back to the start of the key that
  they'd reached, or to the very start. The disagreements go back to the very start only if a row was
  deleted or its key changed.
- A URL over 32 KB gets 414, which very long column names can cause in `GET /disagreements`.

### Accounts, retries and deletion
- If `JOIN_CODE` is set and not empty, signing up without exactly that code gets 403
  `join_code_required`, whether or not the name is taken. The code is never logged, and logging in
  doesn't need it.
- Staff who try to remove any id but their own get 403, whether or not it's on the staff.
- An account can't be deleted while it owns tables.
- A write within a table that's repeated under an idempotency key is never made twice. It gets the first
  reply, or 409 `already_done` if that was over 1 MiB, or 404 if its caller has since lost the table.
- A deleted table is out of reach at once, and its rows are erased in the background. Its cells may stay
  in the data files for up to a day.
