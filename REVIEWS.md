# Reviews

## 2027-01-08, at 35feb80
I found three small bugs. I saw no panic, no acknowledged write lost, and no way into another's table.

### Bugs, worst first
1. **An exact split isn't proposed, until the tolerance is lowered.**
   - Input: a table of sku, size, product and price, with a row for each of P1 to P3 in each of S, M and
     L, twice over. The products are Shirt 1 to Shirt 3, and they cost 11, 12 and 13, except that (P1, L)
     costs 16. Split it by sku, size -> product, price, and then `GET /proposals`.
   - Right answer: sku -> product is among the proposals. It holds on every row, it meets NOTES.md's
     rules for a proposal, and `POST /collections` accepts it with 201. SPEC.md has the service propose
     such columns, and allowing more rows to disagree shouldn't hide a split on which none do.
   - What it did: it proposed only product -> price and price -> product, and nothing keyed by sku. So
     did `tolerance=12` and `100`. With `tolerance=11` or `0`, sku -> product comes first. If (P1, L)
     costs 11 too, it's missing at the default tolerance as well.
2. **A large write that's repeated under its idempotency key gets 409, and not its first reply.**
   - Input: 170,000 rows of (n, ann, 1) under order, customer and zip, split by customer -> zip. Send
     `POST /rows` with the customer ann, the zip 5 and its warning's `confirm`, twice, under one
     `Idempotency-Key`.
   - Right answer: the same 201 twice. NOTES.md says that a repeat gets the first reply, with no
     exception for size. A caller who lost the first reply needs it for the new row's id.
   - What it did: 201, and then 409 `already_done`. The row was added only once. With 160,000 rows, where
     the reply is just under 1 MiB, the repeat works. `POST /settle` on 200,000 rows gets the 409 too.
3. **A record edit that names an unknown column gets the wrong error code.**
   - Input: on TICKET.md's table R, send `{"cells":{"customer":"anna","colour":"red"}}` to record 1.
   - Right answer: 400 `not_a_fact`, which README.md and TICKET.md give for a column that isn't in the
     collection.
   - What it did: 400 `bad_request`. Only the table's other columns, such as item, get `not_a_fact`.

### For the owner to decide
I saw each of these. All but the last follow from what README.md or NOTES.md says, but could hurt a user.
- **A rename can erase a fact, with no warning.** Take (P1, S, Tea, 4) and (P2, L, Jam, 6), split into
  prices by sku and size, and products by sku. Renaming the price (P1, S) to (P2, S) gets 200, with a reply
  that doesn't mention the product. Renaming it back gives (P1, S, Jam, 4), and Tea is gone for good. This
  is NOTES.md's third question.
- **So can filling in a blank.** Ann's zip is null, and her two orders have the cities Rye and Ely, in a
  collection by zip. Giving her record the new zip 300 gets 200, and both orders then say Rye.
- **`POST /settle` can change the very key that it settles.** With a collection of zip -> city, settling
  the city Rye to the zip 200, which is Ely's, turns every Rye into Ely. The reply lists only the rows'
  numbers. A bulk settlement leaves such a key, as `changes_key`.
- **One filled-in cell outvotes any number of blanks.** If nine of Ann's orders have no note and one says
  "refunded", the plan writes that on all ten, even at `majority` 99. The preview does list it.
- **Any account can make another's long write fail.** A 40 s rename got 503 because someone else logged
  in. It also did when a stranger asked to delete a table that doesn't exist. The other caller waits 10 s,
  and the rename runs its full time before it fails. Reads weren't held up.
- **A wrong `from` starts again at the first page.** `GET /rows?from=3`, or a `next` that's cut short,
  gets 200 and rows 1 onward, so an export could take rows twice. `GET /disagreements?from=zz` gets 400.

### What I tried, and found nothing in
- About 167,000 drawn flat writes, record edits, renames, settlements, splits and undos, on 6,000 small
  tables, through the built server and against a model of my own. After each I joined the base and the
  collections, and compared that with the flat rows. A bulk settlement was compared with its preview.
- 33,000 more on tables that f2c90ce's build had split, whose rows could share a blank-keyed record.
- Odd CSV and JSON, odd column names, downloads uploaded again, empty tables, and README.md's examples.
- Each route of a table as nobody, a stranger and staff. Another table's cursors, an account that was
  deleted and its name reused, and the join code.
- Two renames racing for one key, and eight copies of one request. Repeats after a rename, an undo and a
  restart. Twelve kills around a rename of 100,000 rows.
- A 200,000-row order sheet from proposals to nine collections, 100 proposals on 100 columns, and a 31 MB
  cell. The times were about what README.md says.

I didn't try a full disk, low memory or 1,000 staff.

## 2027-01-08, at 84fb011
A second review of the same code, which looked where the first didn't. I found two more small bugs, and
neither loses data. I didn't try the first review's three again.

### Bugs, worst first
1. **Correcting a row on one page of disagreements can hide the next page.**
   - Input: a table of customer and address, with (ann, Oak), (ann, Elm), (ann, Elm), (bo, Oak) and
     (bo, Ash). `GET /disagreements?key=customer&facts=address&limit=2` shows Ann's rows. Row 1 was really
     Bo's order, so send `PATCH /rows/1` the customer bo. Then ask for the next page, from `4.-1.4`.
   - Right answer: Bo's two versions. Rows 4 and 5 disagreed all along, and haven't been shown. README.md
     says that you can settle each page's disagreements before you ask for the next, and that paging
     skips none while they're being settled.
   - What it did: 200 with no disagreements and a `next` of null, as if the work were done. The split then
     got 409 `contradicted`. Starting again from the first page shows Bo.
   - Correcting a fact can do it too. Give Ann eight rows with the addresses A, A, A, B, B, C, C and D.
     After the first page of two, change row 4 to D. The last page has C and B, and row 8 is never shown.
2. **A wide table with long column names in another alphabet can't list a proposal's disagreements.**
   - Input: 220 rows of order, customer and 55 more columns, each named with 99 of "é" and two digits.
     Each of 11 customers has 20 rows, one of which differs in those columns. The proposal by customer has
     all 55 facts, and `has_more_disagreements`. Pass them to `GET /disagreements`.
   - Right answer: the 22 versions. The table is within its limits, as a survey that has its questions as
     names might be, and README.md says that this route lists all the rows that disagree.
   - What it did: 414 `long_address`, as the URL is over 32 KB. It works with 54 such facts, or with 98
     names of 200 ASCII letters. The split and the bulk preview take all 55.

### For the owner to decide
I saw each of these. They follow from README.md or NOTES.md, or are the server library's way.
- **Retrying a long write keeps it from finishing.** Take a record edit that relinks 200,000 rows in 16 s.
  A client that waited 10 s and then retried under the same `Idempotency-Key`, as README.md advises, got
  no answer in 12 tries and two minutes, on an otherwise idle server. Each try gave way to its own repeat.
  The edit was then saved after the client had given up. With 5 s between tries, it hadn't been saved 40 s
  after the last.
- **A deleted table's cells stay on the disk for a while.** Five seconds after a one-row table was deleted,
  its cell could still be read in `DATA`. `stet doc STORE.erasing` allows a day, and NOTES.md says only
  that the rows are erased in the background.
- **Staff can put a formula in the owner's download.** A cell that's set to `=1+1` comes out in the CSV as
  it is, where a spreadsheet would run it.
- **A short join code is accepted, and falls at once.** With `JOIN_CODE=1234`, counting up from 0000 got
  an account in under a second. README.md does say to choose a long one.

### What I tried, and found nothing in
- About 235,000 drawn steps on 4,000 small tables. Each warning was compared with the rows and cells that
  then changed. Each table was finally filled to exactly 32 MB of text, and refused one byte more.
- The proposals against a model of my own, on 311 tables of 15 to 49 columns, since the tests' model has six.
- Low memory: tables uploaded until `STET_MEMORY=2G` ran out, then a kill, a restart and deletions. The
  upload that didn't fit got 500 `unsure` and wasn't saved, and deleting gave the room back.
- A full disk, in a scene only. Writes got 507 and changed nothing, and an erasure went on once there was
  room. Deleting a table got 507 too, but that fault fails every write, so it says little of a real disk.
- The journal damaged, emptied, removed, replaced while in use and reached through a link, and a second
  server on it. Damage stopped the start, and a replaced file stopped writes. One that was cut short after
  a kill started without the writes that were cut off, and logged that it had a torn end.
- 1,000 staff on each of 40 tables, an owner on their own staff, 100 tables, and logging out and leaving.
- A long write with SIGTERM, a client that hangs up, its staff member being removed, and another table
  being erased. Six proposals, ten downloads and six splits of large tables at once.
- Pages of 31 MB, uploads of nearly 80 MB that are far past the limits, and CSV that's cut short or has
  other line endings.
