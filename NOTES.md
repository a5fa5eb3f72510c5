# Notes

## Open questions for the owner
- **Is a fact "shared" when only one row shows it?** We say no: editing the address on a customer's
  only order needs no confirmation, since no other row changes.
- **Is a blank key a key?** We say yes: orders with no customer count as one customer, so they have
  to agree on the address before the split. Otherwise the join couldn't give them back.
- **Can a collection hold a record that no row uses,** such as a customer with no orders? We say no:
  the flat table couldn't show it. A record comes with its first row and goes with its last.

## Rules that must always hold
1. Joining the collections gives my flat table back exactly: the same rows in the same order,
   duplicates and blanks included.
2. A split is refused while any row contradicts it, and I'm shown those rows.
3. A write through the flat shape never changes what another row shows, unless I confirm that very
   change.
4. Only I and the staff I name can see or change my table, and only I can restructure it.
5. A write that was acknowledged is never lost, and a split is never left half done.
