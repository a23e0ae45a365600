# Notes

README.md explains the words that are used here.

## Rules that must always hold
1. A bar's pure content is a whole number of milligrams, and every total is the sum of those figures. It's
   rounded down, so that the books never show gold that isn't there.
2. The bars that are offered for an amount are within the tolerance that was asked for. None of them is
   reserved, disputed or known to hold no gold, and no bar is promised twice.
3. No bar moves and no seal changes until two different custodians have reported the same seal numbers. Each
   of those reports is its custodian's latest, was made with the token that they hold now, and was made since
   the figures of the move's bars last changed.
4. A bar is in one place at a time, and gold only comes or goes by a completed move or a recorded retest.
5. On every date, each bar in the vault has exactly one owner, and the depositors' totals add up to the vault's.
   A bar is only delivered or handed over by a completed move in its owner's name.
6. What the books or a statement say about a past date never changes.
7. A statement's opening figure plus its changes is its closing figure.
8. The record of reports, issued tokens and corrections is only ever added to, and says who made each
   correction and why.
9. Of the bars that have ever arrived, or are in a pending deposit, no two have the same stamp at once.
10. A correction changes no bar's owner, compartment or figures.
11. No custodian is told `seals_disagree` more than three times on one move.

The only exceptions are in a database that an earlier version wrote:
- **To rule 2.** A move for an amount that was already pending with a bar that holds no gold stays pending, and
  can be completed. Retesting that bar again cancels it, if it still finds none.
- **To rule 3.** A report from before tokens were recorded counts even if its token was replaced before the
  upgrade, since nothing says which token made it. Replacing the token again withdraws it.
- **To rule 3.** A retest from before the upgrade withdraws earlier reports as any other does, but only their
  times say which came first. So a report with the very same time counts, as when the clock had been set back.

## Other rules

### Names and limits
- A move has at most 10,000 bars, a bar weighs at most a tonne, and a tolerance is less than the amount requested.
- Refiners, serial numbers, seal numbers and compartments' names are 1 to 40 of A-Z, 0-9, `-`, `.` and `/`.
- A new account's or depositor's name is 1 to 100 characters, and can't be blank.
- A depositor is never renamed or removed. Its name is only repeated if it's exactly the same, so "House" and
  "house" are two depositors.

### Bars
- A bar is known by its stamp, as last corrected. One that leaves and comes back keeps its id and history.
- A bar that never arrived is listed until a correction takes its stamp. From then on, only its canceled deposits
  and `GET /bars/:id` show it, and no deposit gets its id again.
- Only a pending move reserves a bar. It can't be earmarked in any other way.
- Only a bar that's in the vault can be disputed or retested.
- A bar is disputed until an auditor has resolved each of its disputes, even if it's retested or corrected. It
  still counts in the totals, and can be transferred.
- A retest needs no custodians. It changes the figures in the bar's pending move, and never in one that has ended.

### Moves
- A pending move never expires.
- A transfer or a reseal is in nobody's name, and one transfer may take several depositors' bars.
- A handover has no default `owner_id`. A null for an owner, or for any of a handover's fields, is a 400.
- `unknown_depositor` comes after a 400, and before any refusal about bars.
- A handover's refusals are ordered across its whole list of bars. Every bar gets a transfer's checks, then
  every bar's owner is checked, and disputes come last.
- A handover's bars each have a `from_compartment_id`, which is where they stay.

### Reports
- Custodians can't see each other's reports.
- A compartment has no seal until its first move, so that move's report has no `old_seal`. Leaving it out for a
  sealed compartment is a `wrong_old_seal` warning.
- A report with the wrong compartments, or a number that isn't spelled as above, is refused whatever its old
  seals are. `too_many_tries` comes after every other refusal.
- A warning doesn't stop two other custodians from completing the move, and a compartment can only be
  resealed by naming the seal on record.
- A report also stops counting once its custodian's account is closed, or any of its old seals is replaced. So
  pending moves may share a compartment, but when one completes, the others' custodians report again.
- A report that doesn't count neither agrees nor disagrees with another.

### Dates
- A date ends at midnight UTC, and `?on=` shows the end of it. Today shows the present, a later date is refused,
  and a compartment or a depositor that hadn't been added yet is a 404.
- A change is dated when it gets its turn, by the database's clock. If it's still being saved at
  midnight, a look at the day that has just ended waits for it, and so does a statement that ends today.
- If that clock is set back, changes keep the latest time that the vault has reached until it catches
  up. So none is dated before an earlier change, or in a past date that has been shown.
- A statement's items are in the order that they took effect, even if they have the same time.
- A statement that ends today can gain items between its pages. Each page has the closing figure of its own moment.

### Requests
- A route that can't show a date refuses `?on=` with 400 `date_not_allowed`.
- A query name that a route doesn't read is refused even if it has no value. That comes after the
  refusals for a caller's token and role, and after `date_not_allowed`.
- Once a token is replaced or its account is closed, a write that's still waiting for its turn gets 401.
- A retry with the same `idempotency-key` repeats its first reply, even with a new token. So it isn't another
  try at a move, and doesn't renew a withdrawn report. If that reply was over 1 MiB, it gets 409 `already_done`.
