# Reviews

Each describes the program as it was then. README.md and NOTES.md say what holds today.

## 2027-01-07, at 0bef5f1

**No bug found.** The built server was tried on Postgres 15:
- 1,500 generated selections with retract heights, between generated loads, on two copies of the
  server. Their steps, sheets and `changes` all matched a separate model.
- Odd and extreme heights, filters, sorts and fixture names, and CAD sheets with odd quotes, line
  ends, encodings and numbers.
- 10,000 seams with the longest names. Each request took about half a second or less.
- Strangers, other programmers and an admin on someone's selection and sequence, and retries with
  the same key and a different request.
- Up to 16 programmers loading at once, sequences made during loads, uploads cut short, callers who
  hang up on slow filters, and ten kills of the server during a load. No sequence mixed revisions.

### For the owner to decide

None of these breaks a written rule, but each could hurt a user. Each was seen, and the worst is
first. F12 has TICKET.md's sheet and a safe height of 300.

1. **A misspelt `dry_run` makes a real load.** `POST /imports?fixture=F12&dryrun=true` with only
   W20's row gets the same 200 as a dry run, and removes W10 and W30. So do `dry-run` and `DRY_RUN`.
   Loading the old sheet again gives them new ids, so sequences that welded them stay outdated.
   Likewise, `safe_height=500` gets 200 and leaves the height at 300. A misspelt field in a JSON body
   gets 400. Should an unknown parameter of a load get 400 too?
2. **A low `retract_height_mm` is overridden without warning** (the open question in NOTES.md). With
   200, the selection and its sequence both get 201 and show 200, but the steps and the sheet retract
   to 300. The ticket says that they retract to the selection's height. A programmer who chose 200
   to pass under something gets a sheet that goes 100 mm higher. Should that sequence be refused?
3. **Another fixture's sheet loads if its column is headed `Fixture`.** Column names are read with
   their case, so that column is ignored. A sheet whose row says F13 gets 200, and replaces all of
   F12's seams. Headed `fixture`, it gets 422. Should a column that differs only in case or spaces be
   refused?
4. **A file that was cut short before it was sent can load.** F12's sheet, cut one character before
   the end of W10's row, gets 200. It removes W30, and changes W10's work angle from 45 to 4. The
   reply lists both seams, but nothing limits how much a load removes.
5. **A filter can leave a seam out without warning.** If W30's process is `MIG`, then
   `process = "mig"` welds only W10 and W20. `wrist = "flop"`, which no seam can match, gets 201.

These gaps are as NOTES.md says, and the owner has already accepted them:
- If W20 is entered as `no_flip`, no retract sits between work angles of 45 and -45.
- An admin who issues a token for a programmer's account can read that programmer's selections.
- While four programmers each ran four slow filters, a fifth waited 29 s to see a fixture.
- The process `a;=1+1;` reaches the sheet as it is, where some spreadsheets would run it.

## 2027-01-07, second review, at b756645

**No bug found.** This one looked where the first didn't, on the built server and Postgres 15:
- 3,000 generated filters, with fields or values on either side, nested `not`, escapes and numbers
  finer than 0.001. Each sequence had the seams that a separate model picked.
- Paging through 456 seams in 305 sort orders, with many ties and the longest names, and through
  fixtures, selections and sequences. Nothing was skipped, repeated or out of order.
- A library of 310,000 seams. Alone, a load of 10,000 rows took under a second, and the slowest
  filter tried, an `in` of 490 lengths, took 5 s.
- Large loads beside other programmers' edits, loads and sequences, on the same fixture and others.
- 40 loads while the server's busy database connections were being ended. The 26 that got 503
  changed nothing, and a retry with the same key then loaded them.
- An upgrade from the first version (625b2c0) with three copies starting at once, and then a dump
  and a restore. The old token, sequence and retry key worked, and safe heights were still enforced.
- Sheets that were doubled, compressed, sent as a form or made by the service itself, huge
  exponents, and odd values of `dry_run`.

### For the owner to decide

These are in addition to the first review's. Each was seen, and the worst is first. F12 has
TICKET.md's sheet and a safe height of 300.

1. **A sequence's own sheet can load as a CAD sheet, and removes the seams that it doesn't weld.**
   Download the sheet of `fixture = "F12" and wrist = "no_flip"`, and send it to
   `POST /imports?fixture=F12`. It gets 200, and W20 is removed. It has all of the columns that a
   load needs, so picking the wrong file is enough. A sheet with a retract in it gets 422. Should a
   load refuse a sheet that has `step` and `action` columns?
2. **A height that's given in the wrong place is ignored, so the torch retracts lower than was
   meant.** A CAD sheet with a `safe_height_mm` column of 500 gets 200, but F12 stays at 300.
   `POST /selections/:id/sequences` with the body `{"retract_height_mm": 600}` gets 201, and retracts
   to 300. README.md offers neither way. Should they be refused?
3. **Ditto marks in an ignored column can remove a seam.** Add a last column `note`, with `fillet`
   for W20 and a bare `"` for both W10 and W30. That's valid CSV, in which W30's row is part of W10's
   note, so the load gets 200 and removes W30. It takes a file that was edited as plain text.
4. **An outdated sheet looks like a current one once it's downloaded.** With `as_made=true` it has
   the same file name, `sequence-ID.csv`. The ticket fixes its bytes, but should its name differ?
5. **Large loads get in each other's way, even on different fixtures.** Twelve programmers each
   changed all 10,000 seams of their own fixture at once, with names of about 100 characters. They
   took up to 17 s, and in one of two runs, one of them got 503. With four doing so repeatedly, one
   load took 18 s.
6. **`"sort": null` gets 400,** though `"retract_height_mm": null` means none. The ticket's "as with
   `sort`" could be read as allowing it. I read it as being about a PUT that omits the field.
