# Reviews

## 2027-01-08, at 35feb80
I found three small bugs. I saw no panic, no acknowledged write lost, and no way into another's table.

### Bugs, worst first
1. **An exact split isn't proposed, until the tolerance is lowered.**
   - Input: a table of sku, size, product and price, with a row for each of P1 to P3 in each of S, M and
     L, twice over. The products are Shirt 1 to Shirt 3, and they cost 11, 12 and 13, except that (P1, L)
     costs 16. Split it by sku, size -> product, price, and then `GET /proposals`.
   - Right answer: sku -> product is among the proposals. It holds on every row, it meets NOTES.md's
     rules for a proposal, and `POST /collections` accepts it with 201. SPEC.md has the service propose
     such columns, and allowing more rows to disagree shouldn't hide a split on which none do.
   - What it did: it proposed only product -> price and price -> product, and nothing keyed by sku. So
     did `tolerance=12` and `100`. With `tolerance=11` or `0`, sku -> product comes first. If (P1, L)
     costs 11 too, it's missing at the default tolerance as well.
2. **A large write that's repeated under its idempotency key gets 409, and not its first reply.**
   - Input: 170,000 rows of (n, ann, 1) under order, customer and zip, split by customer -> zip. Send
     `POST /rows` with the customer ann, the zip 5 and its warning's `confirm`, twice, under one
     `Idempotency-Key`.
   - Right answer: the same 201 twice. NOTES.md says that a repeat gets the first reply, with no
     exception for size. A caller who lost the first reply needs it for the new row's id.
   - What it did: 201, and then 409 `already_done`. The row was added only once. With 160,000 rows, where
     the reply is just under 1 MiB, the repeat works. `POST /settle` on 200,000 rows gets the 409 too.
3. **A record edit that names an unknown column gets the wrong error code.**
   - Input: on TICKET.md's table R, send `{"cells":{"customer":"anna","colour":"red"}}` to record 1.
   - Right answer: 400 `not_a_fact`, which README.md and TICKET.md give for a column that isn't in the
     collection.
   - What it did: 400 `bad_request`. Only the table's other columns, such as item, get `not_a_fact`.

### For the owner to decide
I saw each of these. All but the last follow from what README.md or NOTES.md says, but could hurt a user.
- **A rename can erase a fact, with no warning.** Take (P1, S, Tea, 4) and (P2, L, Jam, 6), split into
  prices by sku and size, and products by sku. Renaming the price (P1, S) to (P2, S) gets 200, with a reply
  that doesn't mention the product. Renaming it back gives (P1, S, Jam, 4), and Tea is gone for good. This
  is NOTES.md's third question.
- **So can filling in a blank.** Ann's zip is null, and her two orders have the cities Rye and Ely, in a
  collection by zip. Giving her record the new zip 300 gets 200, and both orders then say Rye.
- **`POST /settle` can change the very key that it settles.** With a collection of zip -> city, settling
  the city Rye to the zip 200, which is Ely's, turns every Rye into Ely. The reply lists only the rows'
  numbers. A bulk settlement leaves such a key, as `changes_key`.
- **One filled-in cell outvotes any number of blanks.** If nine of Ann's orders have no note and one says
  "refunded", the plan writes that on all ten, even at `majority` 99. The preview does list it.
- **Any account can make another's long write fail.** A 40 s rename got 503 because someone else logged
  in. It also did when a stranger asked to delete a table that doesn't exist. The other caller waits 10 s,
  and the rename runs its full time before it fails. Reads weren't held up.
- **A wrong `from` starts again at the first page.** `GET /rows?from=3`, or a `next` that's cut short,
  gets 200 and rows 1 onward, so an export could take rows twice. `GET /disagreements?from=zz` gets 400.

### What I tried, and found nothing in
- About 167,000 drawn flat writes, record edits, renames, settlements, splits and undos, on 6,000 small
  tables, through the built server and against a model of my own. After each I joined the base and the
  collections, and compared that with the flat rows. A bulk settlement was compared with its preview.
- 33,000 more on tables that f2c90ce's build had split, whose rows could share a blank-keyed record.
- Odd CSV and JSON, odd column names, downloads uploaded again, empty tables, and README.md's examples.
- Each route of a table as nobody, a stranger and staff. Another table's cursors, an account that was
  deleted and its name reused, and the join code.
- Two renames racing for one key, and eight copies of one request. Repeats after a rename, an undo and a
  restart. Twelve kills around a rename of 100,000 rows.
- A 200,000-row order sheet from proposals to nine collections, 100 proposals on 100 columns, and a 31 MB
  cell. The times were about what README.md says.

I didn't try a full disk, low memory or 1,000 staff.
