# Reviews

## 2027-01-08, of commit 20923bd

### What was tried
All of it went over HTTP to the running server, on Postgres. Only the search for bars went wrong.
- Odd queries, dates, cursors, text and JSON, a stranger, and repeated or reused idempotency keys.
- 40 corrections to one stamp at once, and 1,200 mixed requests from 8 callers. Statements still added up.
- Six days of moves, retests and a few corrections, made by shifting the stored times back a day at a time.
  Every past date, statement and ended move read as it had.
- Killing the server four times while it completed a deposit of 10,000 bars. Each retry counted it once.
- 550,000 bars, a transfer that opens 10,001 compartments, and a page of 1,000 of the longest disputes.
- Over 2,000 withdrawals that were made from a known answer, in vaults of one to four kinds of bar.
  None was refused.

### Bug: in a small vault, a withdrawal opens 8 compartments where 3 would do
**Input.** Deposit 120 bars for one depositor, ten in each of 12 compartments. The compartments hold 400 oz
bars, 100 oz bars and kilobars in turn. Bar `k`, from 0 to 119, has a `fineness_ppm` of 1,000,000, and:

    compartment = k // 10 + 1
    kind        = k // 10 % 3
    gross_mg    = [12_440_000, 3_110_000, 999_900][kind] + k * 7919 % [20_000, 5_000, 300][kind]

Then `POST /withdrawals` with a `requested_mg` of 143,830,000 and a `tolerance_mg` of 10,000.

**The right answer** opens at most 3 compartments. The first 7 bars of compartment 2, all 10 of compartment 6
and the first 9 of compartment 10 come to 143,825,358 mg. If the depositor has only those three compartments,
the program itself finds 26 bars there that are 9 mg over. SPEC.md asks for few compartments and little
handling, and NOTES.md puts few compartments ahead of a small difference. README.md excuses missing "the very
best" in "a large vault", but this vault is small, and the answer isn't near the best.

**The program** answers 201 in 0.4 s, with 72 bars from compartments 2, 3, 5, 6, 8, 9, 11 and 12. That's
within tolerance, and nothing says that fewer might do.

It isn't rare. In six such vaults, of 90 to 1,800 bars, 91 of 1,200 orders opened more compartments than the
answer that they were made from. Here are two more, with the same formula:

| Compartments | Bars in each | Requested | Tolerance | Opened | Would do |
|-|-|-|-|-|-|
| 30 | 10 | 128,270,000 | 100,000 | 9, for 86 bars | 6, 20 and 22, for 27 bars |
| 120 | 15, so `k // 15` | 147,950,000 | 50,000 | 10, for 131 bars | 58 and 108, for 22 bars |

### For the owner to decide
Each of these was seen, and each may be as you want it.
1. **One officer can get another depositor's disputed bar delivered.** North has RAND 1010, and South has
   RAND 1002, which is disputed. An officer swaps the stamps by three corrections, as in the ticket's case 6.
   North's withdrawal then lists RAND 1002, and completes. The dispute stays open, on a bar that's now called
   1010. The custodians see no sign of the corrections, and auditors can only list them a bar at a time.
   Should correcting a disputed bar, or taking a stamp that another bar has had, need a second person?
2. **The admin alone can be both custodians.** The admin added two custodians, took their tokens and
   completed an officer's pending move with them. The admin can add an officer too. Auditors can see the
   tokens' issue afterward, but nothing stops it.
3. **A handover by name can complete on figures that its first custodian never saw.** One custodian confirmed
   a handover of 12,000,000 mg. A retest then found no gold in the bar, and the second custodian's report
   completed it, for 0 mg. Should a retest withdraw the reports of the bar's pending move?
4. **A stamp that was only typed in a canceled deposit blocks a correction.** After a deposit of RAND 2001 is
   canceled, correcting a bar to RAND 2001 gets `stamp_taken`, as the ticket asks. The bar that never arrived
   can't be corrected out of the way, so a real RAND 2001 that came in mistyped can't be put right.
5. **A retry of `POST /accounts/:id/token` does it twice,** even with the same `idempotency-key`. It issues
   another token, ends the first, and withdraws the reports made with that. The code means this, since a token
   isn't stored. But README.md says of every write that "a retry won't do it twice", and names no exception.
