# Reviews

## 2027-01-07, at 0bef5f1

**No bug found.** The built server was tried on Postgres 15:
- 1,500 generated selections with retract heights, between generated loads, on two copies of the
  server. Their steps, sheets and `changes` all matched a separate model.
- Odd and extreme heights, filters, sorts and fixture names, and CAD sheets with odd quotes, line
  ends, encodings and numbers.
- 10,000 seams with the longest names. Each request took about half a second or less.
- Strangers, other programmers and an admin on someone's selection and sequence, and retries with
  the same key and a different request.
- Up to 16 programmers loading at once, sequences made during loads, uploads cut short, callers who
  hang up on slow filters, and ten kills of the server during a load. No sequence mixed revisions.

### For the owner to decide

None of these breaks a written rule, but each could hurt a user. Each was seen, and the worst is
first. F12 has TICKET.md's sheet and a safe height of 300.

1. **A misspelt `dry_run` makes a real load.** `POST /imports?fixture=F12&dryrun=true` with only
   W20's row gets the same 200 as a dry run, and removes W10 and W30. So do `dry-run` and `DRY_RUN`.
   Loading the old sheet again gives them new ids, so sequences that welded them stay outdated.
   Likewise, `safe_height=500` gets 200 and leaves the height at 300. A misspelt field in a JSON body
   gets 400. Should an unknown parameter of a load get 400 too?
2. **A low `retract_height_mm` is overridden without warning** (the open question in NOTES.md). With
   200, the selection and its sequence both get 201 and show 200, but the steps and the sheet retract
   to 300. The ticket says that they retract to the selection's height. A programmer who chose 200
   to pass under something gets a sheet that goes 100 mm higher. Should that sequence be refused?
3. **Another fixture's sheet loads if its column is headed `Fixture`.** Column names are read with
   their case, so that column is ignored. A sheet whose row says F13 gets 200, and replaces all of
   F12's seams. Headed `fixture`, it gets 422. Should a column that differs only in case or spaces be
   refused?
4. **A file that was cut short before it was sent can load.** F12's sheet, cut one character before
   the end of W10's row, gets 200. It removes W30, and changes W10's work angle from 45 to 4. The
   reply lists both seams, but nothing limits how much a load removes.
5. **A filter can leave a seam out without warning.** If W30's process is `MIG`, then
   `process = "mig"` welds only W10 and W20. `wrist = "flop"`, which no seam can match, gets 201.

These gaps are as NOTES.md says, and the owner has already accepted them:
- If W20 is entered as `no_flip`, no retract sits between work angles of 45 and -45.
- An admin who issues a token for a programmer's account can read that programmer's selections.
- While four programmers each ran four slow filters, a fifth waited 29 s to see a fixture.
- The process `a;=1+1;` reaches the sheet as it is, where some spreadsheets would run it.
