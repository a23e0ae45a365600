# Reviews

## 2027-01-08, of commit 20923bd

### What was tried
All of it went over HTTP to the running server, on Postgres. Only the search for bars went wrong.
- Odd queries, dates, cursors, text and JSON, a stranger, and repeated or reused idempotency keys.
- 40 corrections to one stamp at once, and 1,200 mixed requests from 8 callers. Statements still added up.
- Six days of moves, retests and a few corrections, made by shifting the stored times back a day at a time.
  Every past date, statement and ended move read as it had.
- Killing the server four times while it completed a deposit of 10,000 bars. Each retry counted it once.
- 550,000 bars, a transfer that opens 10,001 compartments, and a page of 1,000 of the longest disputes.
- Over 2,000 withdrawals that were made from a known answer, in vaults of one to four kinds of bar.
  None was refused.

### Bug: in a small vault, a withdrawal opens 8 compartments where 3 would do
**Input.** Deposit 120 bars for one depositor, ten in each of 12 compartments. The compartments hold 400 oz
bars, 100 oz bars and kilobars in turn. Bar `k`, from 0 to 119, has a `fineness_ppm` of 1,000,000, and:

    compartment = k // 10 + 1
    kind        = k // 10 % 3
    gross_mg    = [12_440_000, 3_110_000, 999_900][kind] + k * 7919 % [20_000, 5_000, 300][kind]

Then `POST /withdrawals` with a `requested_mg` of 143,830,000 and a `tolerance_mg` of 10,000.

**The right answer** opens at most 3 compartments. The first 7 bars of compartment 2, all 10 of compartment 6
and the first 9 of compartment 10 come to 143,825,358 mg. If the depositor has only those three compartments,
the program itself finds 26 bars there that are 9 mg over. SPEC.md asks for few compartments and little
handling, and NOTES.md puts few compartments ahead of a small difference. README.md excuses missing "the very
best" in "a large vault", but this vault is small, and the answer isn't near the best.

**The program** answers 201 in 0.4 s, with 72 bars from compartments 2, 3, 5, 6, 8, 9, 11 and 12. That's
within tolerance, and nothing says that fewer might do.

It isn't rare. In six such vaults, of 90 to 1,800 bars, 91 of 1,200 orders opened more compartments than the
answer that they were made from. Here are two more, with the same formula:

| Compartments | Bars in each | Requested | Tolerance | Opened | Would do |
|-|-|-|-|-|-|
| 30 | 10 | 128,270,000 | 100,000 | 9, for 86 bars | 6, 20 and 22, for 27 bars |
| 120 | 15, so `k // 15` | 147,950,000 | 50,000 | 10, for 131 bars | 58 and 108, for 22 bars |

### For the owner to decide
Each of these was seen, and each may be as you want it.
1. **One officer can get another depositor's disputed bar delivered.** North has RAND 1010, and South has
   RAND 1002, which is disputed. An officer swaps the stamps by three corrections, as in the ticket's case 6.
   North's withdrawal then lists RAND 1002, and completes. The dispute stays open, on a bar that's now called
   1010. The custodians see no sign of the corrections, and auditors can only list them a bar at a time.
   Should correcting a disputed bar, or taking a stamp that another bar has had, need a second person?
2. **The admin alone can be both custodians.** The admin added two custodians, took their tokens and
   completed an officer's pending move with them. The admin can add an officer too. Auditors can see the
   tokens' issue afterward, but nothing stops it.
3. **A handover by name can complete on figures that its first custodian never saw.** One custodian confirmed
   a handover of 12,000,000 mg. A retest then found no gold in the bar, and the second custodian's report
   completed it, for 0 mg. Should a retest withdraw the reports of the bar's pending move?
4. **A stamp that was only typed in a canceled deposit blocks a correction.** After a deposit of RAND 2001 is
   canceled, correcting a bar to RAND 2001 gets `stamp_taken`, as the ticket asks. The bar that never arrived
   can't be corrected out of the way, so a real RAND 2001 that came in mistyped can't be put right.
5. **A retry of `POST /accounts/:id/token` does it twice,** even with the same `idempotency-key`. It issues
   another token, ends the first, and withdraws the reports made with that. The code means this, since a token
   isn't stored. But README.md says of every write that "a retry won't do it twice", and names no exception.

## 2027-01-08, second review, of commit 155658d

The code hasn't changed since the review above, so its bug and its questions are still open.

### What was tried
All of it went over HTTP to the running server, on Postgres. Again, only the search for bars went wrong.
- Upgrading one database through four real earlier builds to this one, with a half-confirmed withdrawal and
  an idempotency key each time. Then a `pg_dump` and a restore. The totals and the statement were right.
- Cutting two servers' database connections 1,950 times during 600 handovers. Each retry counted once.
- Moves of 10,000 bars in a vault that Postgres had analyzed while it was small. Each took about 2 s at most.
- 6,000 disputes, 2,000 of them of the longest, and retests of bars in a pending move of 10,000.
- 500,000 bars of three exact weights, in 2,000 compartments, with orders of up to 130 tonnes and tolerances
  down to 0. The slowest took 2.6 s.
- Over 9,000 withdrawals made from a known answer, some in vaults with bars that hold no gold. Five got
  `search_gave_up`, as README.md allows: four at a tolerance of 0.1 g, and one at 2 g, in a vault of 42 bars.

A real midnight still hasn't been tried.

### Bug: a withdrawal delivers a bar that's known to hold no gold
**Input.** Deposit 30 bars in one compartment, and complete that. Bar `k`, from 0 to 29, has a `fineness_ppm`
of 1,000,000, and:

    gross_mg = 12_000_000 + k * k * k * 7919 % 800_000

An assayer retests bar 0 with `{"gross_mg": 12000000, "fineness_ppm": 0}`, as for a fake. Then
`POST /withdrawals` with a `requested_mg` of 183,000,000 and a `tolerance_mg` of 1,000,000.

**The right answer** leaves bar 0 out. It adds nothing, so the other bars alone have the same compartment and
the same difference, and README.md says that the search then prefers the fewest bars. SPEC.md asks for little
handling, and no owner would send another bank a bar that the books show to be fake. README.md only excuses a
miss in "a large vault".

**The program** answers 201 with 16 bars, 142 mg under. They are bars 0, 1, 2, 5, 6, 8, 9, 11, 12, 14, 15, 20,
22, 24, 28 and 29, and bar 0 is listed with a `pure_mg` of 0. Two custodians can complete it, and the fake
leaves the vault. If bar 0 is disputed first, the same order gets just the other 15, also 142 mg under.

Orders for 220, 233 and 246 kg get the fake too, and so does a handover of 183 kg. In 66 random vaults, of
20 to 800 real bars and a few fakes, 18 of 1,649 orders had one.

### For the owner to decide
Each of these was seen, and each may be as you want it.
1. **A bar that's nearly all fake is chosen on purpose, as a small weight.** Of three bars of 12,000,000 mg,
   one is retested at 1,000 ppm. An order for 12,010,000 within 500,000 gets a good bar and that one, though
   the good bar alone is within tolerance. That follows the README's order. Should a retest that finds so
   little gold dispute the bar?
2. **One gram of difference outranks 399 bars of handling.** One compartment has a bar of 12,443,000 mg, and
   another has 500 of 31,100 mg. An order for 12,441,000 within 100,000 gets 400 small bars, 1 g under, and
   not the one bar, 2 g over. That's the README's order too, and an officer can't ask for fewer bars.
3. **Correcting a typo can rename a bar that has left.** South's RAND 1010 is withdrawn. North's RAND 1001 is
   then typed as 1010, so it gets that bar's id, and is corrected to 1001. Now 1001's history begins with South's
   bar, and `?serial=1010` finds nothing. When the real 1010 comes back, it has a new id and no history.
4. **One write while the database's clock is ahead misdates every later change,** until that time comes. I set
   the vault's stored clock a year ahead, as such a write would. A deposit was then dated 2028. `?on=` today and
   today's statement both left it out, with a 200, and `?on=2027-06-01` was answered as a past date. NOTES.md
   gives this rule, but nothing limits the jump or warns of it, and the database refuses to put the clock back.
5. **An idempotency key lasts a day.** With its stored times moved back 25 hours, a retried withdrawal made a
   second move and reserved more gold. README.md says that "a retry won't do it twice", with no limit.
6. **A warning about a seal is easy to miss.** After a `wrong_old_seal`, neither the move nor the compartment
   shows it, and the same custodian can report again and complete the move. An auditor only finds it by
   reading each move's reports.
7. **An empty filter is no filter.** `GET /bars?compartment_id=` and `?serial=` list the whole vault with a 200,
   though a misspelled name or an empty `?on=` is refused so that this can't happen.
