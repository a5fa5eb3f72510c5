# Notes

## Open questions for the owner
- **Is a fact "shared" when only one row shows it?** We say no: editing the address on a customer's
  only order needs no confirmation, since no other row changes.
- **Is a blank key a key?** We say yes: orders with no customer count as one customer, so they have
  to agree on the address before the split. Otherwise the join couldn't give them back. So a table
  with many guest orders gets no proposal for its customers, and a new row with no customer gets the
  other guests' address. The alternative is to keep such a row's facts with the row.
- **Can a collection hold a record that no row uses,** such as a customer with no orders? We say no:
  the flat table couldn't show it. A record comes with its first row and goes with its last.
- **Should a proposal's key span two collections?** We say no. So a tax that goes by item and zip
  code is proposed before the customers are split out, but afterward only by item and customer. It
  can still be applied by hand. Searching across them would also propose more coincidences.
- **Should an undo put facts back just where they came from?** We don't record that. If an item's
  weight is split out of prices by item and shop, undoing that leaves it in the base, where each row
  has its own again.
- **Does every write have to work on a busy server?** We say no: one that takes over 10 s gives way
  to any other, and gets 503. That takes something like relinking 200,000 rows in eight collections.
  Avoiding it needs another way to store the links. Until then, one account that repeats such a
  write can also hold up everyone's writes, for 10 s at a time.
- **How much may one account store?** We limit each table, but 100 large ones can fill the server's
  memory, and anyone can sign up. A long key counts once, though each collection keeps a copy, so a
  31 MB table can take 1.5 GB. A public server needs a quota for each account, or invitations.
- **May staff take themselves off a table?** We say no, except by deleting their account. So anyone
  who was once given their id can keep a table in their list.

## Rules that must always hold
1. Joining the collections gives my flat table back exactly: the same rows in the same order,
   duplicates and blanks included.
2. A split is refused while any row contradicts it, and I'm shown those rows.
3. A write through the flat shape never changes what another row shows, unless I confirm that very
   change.
4. Only I and the staff I name can see or change my table, and only I can restructure it.
5. A write that was acknowledged is never lost, and a split is never left half done.

## Other rules that a user would notice
- A cell is text or null. A JSON number is refused, so that 1.50 and 007 stay as they were written.
- Cells are compared exactly: case and spaces count, and null isn't "".
- In CSV, an empty cell is null unless it's in quotes. A blank line is skipped, unless the table has
  one column. A download is exact, so it doesn't defuse spreadsheet formulas.
- Columns need different names of 1 to 200 bytes, and are fixed at upload.
- Rows are numbered from 1 in the order that they came, and a number is never used again.
- A fact that a flat write doesn't name follows the row's key. So an order that's moved to a known
  customer gets their address, and one that's moved to a new customer keeps its own. In a new row,
  any other cell that's left out is null.
- If a confirmed fact is itself a key, such as a zip code, what it determines follows on every
  affected row. The warning lists all those rows, and its `relinked_rows` shows each cell that would
  change in the first 20.
- A confirmation lapses if the record, the set of affected rows, or anything that would follow on
  those rows through another collection has changed since the warning. The caller then gets a new
  warning.
- Editing a record in its collection needs no confirmation. Its key can't be changed there.
- Settling needs no confirmation, and is refused if it would change a row with another key. If a
  settled fact is itself a key, what it determines follows, as in a flat write. Where several rows
  come to a key that's new, they all get the first one's facts.
- A proposal never has a key that doesn't repeat, or a column that's the same in every row. A key has
  to remove over half of a column's variation, and a pair has to do clearly better than either of its
  columns alone. Proposals are alternatives, so ask again after applying one.
- The base and each collection are searched by themselves, so no proposal has a key that spans two
  of them. In a collection, the tolerance and `repeated_cells` count records, but `rows_to_settle`
  counts flat rows.
- A split may take its facts from an existing collection, but can't empty it or make a circle.
  Undoing a split returns its facts to the base, unless a collection has its whole key, with at least
  one column of it as a fact. Then they go there.
- A write within a table that's repeated under an idempotency key gets the first reply, or 404 if its
  caller has since lost the table.
- Anyone can sign up. An account can't be deleted while it owns tables.
- A deleted table is out of reach at once, and its rows are erased in the background.
