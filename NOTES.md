# Notes

## Open questions about the spec
- **Does an older database's report count, if a retest changed its move's figures before the upgrade?** No.
  The ticket has reports open as they were, and this one stays on record, but rule 17 must hold. Only their
  times say which came first, so it does count if those are the same, as when the clock had been set back.
- **What if an older database's pending withdrawal already has a bar with no gold?** It stays pending and can
  be completed, since the ticket has such moves open as they were. So does a handover by amount. That's the one
  exception to rule 16. Cancel it, or retest that bar again.
- **Does a correction change the stamp that a past date shows?** No. The ticket says that lists of bars
  show the corrected stamp, but rule 6 outranks it. So `?on=` shows each bar's stamp as that date ended.
- **Does it change a move that has ended?** No, not even one that ended today. A completed or canceled
  move keeps the stamps that its custodians were shown, as it keeps its figures after a retest.
- **Which comes first, a small difference or few compartments?** Few compartments. The tolerance
  says how much difference is acceptable, so an officer who wants a closer match asks for a tighter one.
- **How is pure content rounded?** Down, so that the books never show gold that isn't there.
- **What does "reserved" mean?** That the bar is in a move which is still pending. A bar has an
  owner, but can't be earmarked in any other way.
- **What if a proposed bar is then disputed or retested?** The spec says "always", so a dispute cancels
  the pending withdrawal or handover, and so does a retest that takes it outside its tolerance, or that finds no
  gold in a bar that was chosen for an amount.
- **Who retests a bar?** An assayer, which is a role that the spec doesn't name. A retest moves
  nothing, so it needs no custodians.
- **When does a date end?** At midnight UTC.
- **Does an older database's report count, if its token was replaced before the upgrade?** Yes, as the
  ticket on reports says, since nothing recorded which token made it. That's the one exception to rule 7.
  Replacing the token again withdraws it.
- **Who may write to the database directly?** Nobody is meant to. Its rules keep the past as it was and
  the books consistent, but the server's own database user owns the tables, and so could remove them.

## Rules that must always hold
1. A bar's pure content is a whole number of milligrams, and every total is the sum of those figures.
2. The bars that I'm offered for a withdrawal, or a handover by amount, are within the tolerance that I asked for.
3. I'm never offered a bar that's reserved or disputed, and no bar is promised twice.
4. No bar moves and no seal changes until two different custodians have confirmed the same seal numbers.
5. A bar is in one place at a time, and gold only comes or goes by a confirmed move or a recorded retest.
6. What the books say about a past date never changes.
7. A move completes only on two different custodians' latest reports, each made with the token that its
   custodian holds now.
8. No custodian is told `seals_disagree` more than three times on one move.
9. The record of reports and of issued tokens is only ever added to.
10. A depositor's bar is only delivered or handed over by a move in that depositor's name, which two
    different custodians confirmed.
11. On every date, each bar in the vault has exactly one owner, and the depositors' totals add up to the vault's.
12. A statement's opening figure plus its changes is its closing figure, and a statement of past dates never changes.
13. Of the bars that have ever arrived, or are in a pending deposit, no two have the same stamp at once.
14. A correction changes no bar's owner, compartment or figures.
15. Every correction stays on record, with who made it and why.
16. I'm never offered a bar that's known to hold no gold.
17. A move completes only on two reports made since its bars' figures last changed.

## Other rules
- A move has at most 10,000 bars, a bar weighs at most a tonne, and a tolerance is less than the amount requested.
- Refiners, serial numbers, seal numbers and compartments' names are 1 to 40 of A-Z, 0-9, `-`, `.` and `/`.
- A bar is known by its refiner and serial number, as last corrected. One that leaves and comes back keeps
  its id and history.
- A bar that never arrived is listed until a correction takes its stamp. From then on, only its canceled deposits
  and `GET /bars/:id` show it, and no deposit gets its id again.
- A correction leaves a bar's disputes open, and isn't in its history, the list of moves or any statement.
- A new account's name can't be blank. One from an older database keeps its name, and still works.
- A depositor's name is only repeated if it's exactly the same, so "House" and "house" are two depositors.
- A depositor is never renamed or removed. `unknown_depositor` comes after a 400, and before any refusal about bars.
- A transfer or a reseal is in nobody's name, and one transfer may take several depositors' bars.
- A handover has no default `owner_id`. A null for an owner, or for any of a handover's fields, is a 400.
- A handover's refusals are ordered across its whole list of bars. Every bar gets a transfer's checks, then
  every bar's owner is checked, and disputes come last.
- A handover's bars each have a `from_compartment_id`, which is where they stay.
- A pending move never expires. Any officer or custodian can cancel it.
- A compartment has no seal until its first move, so that move's report has no `old_seal`.
- Each custodian's latest report of a move counts, until their account is closed, their token or any of its old
  seals is replaced, or a retest changes the move's figures. A report that doesn't count neither agrees nor
  disagrees with another.
- Leaving out `old_seal` for a sealed compartment is a `wrong_old_seal` warning too. A report with the wrong
  compartments, or a number that isn't spelled as above, is refused whatever its old seals are.
- A warning doesn't stop two other custodians from completing the move, and a compartment can only be
  resealed by naming the seal on record.
- `too_many_tries` comes after every other refusal. A retry with the same `idempotency-key` repeats its
  first reply, even with a new token. So it isn't another try, and doesn't renew a withdrawn report.
- Once a token is replaced or its account is closed, a write that's still waiting for its turn gets 401.
- Pending moves may share a compartment. When one completes, the others' custodians report again, with the new seal as the old.
- Custodians can't see each other's reports of a pending move.
- Only a bar that's in the vault can be disputed or retested. A disputed bar still counts in the totals, and can be transferred.
- A bar is disputed until each of its disputes is resolved, which a retest doesn't do.
- A retest changes the figures in the bar's pending move, and never in one that has ended.
- `?on=` shows the end of that date. Today shows the present, a later date is refused, and a compartment
  or a depositor that hadn't been added yet is a 404. A route that can't show a date refuses `?on=` with a 400.
- A query name that a route doesn't read is refused even if it has no value. That comes after the
  refusals for a caller's token and role, and after `date_not_allowed`.
- A change is dated when it gets its turn, by the database's clock. If it's still being saved at
  midnight, a look at the day that has just ended waits for it, and so does a statement that ends today.
- If that clock is set back, changes keep the latest time that the vault has reached until it catches
  up. So none is dated before an earlier change, or in a past date that has been shown.
- A statement's items are in the order that they took effect, even if they have the same time.
- A statement that ends today can gain items between its pages. Each page has the closing figure of its own moment.
- A retry of a write whose reply was over 1 MiB gets 409 `already_done` in place of that reply.
