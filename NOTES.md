# Notes

## Open questions about the spec
- **Which comes first, a small difference or few compartments?** Few compartments. The tolerance
  says how much difference is acceptable, so an officer who wants a closer match asks for a tighter one.
- **How is pure content rounded?** Down, so that the books never show gold that isn't there.
- **What does "reserved" mean?** That the bar is in a move which is still pending. Bars have no
  owners, and can't be earmarked in any other way.
- **What if a proposed bar is then disputed or retested?** The spec says "always", so a dispute cancels
  the pending withdrawal, and so does a retest that takes it outside its tolerance.
- **Who retests a bar?** An assayer, which is a role that the spec doesn't name. A retest moves
  nothing, so it needs no custodians.
- **When does a date end?** At midnight UTC.
- **Who makes sure that two custodians are two people?** The administrator, who issues every token
  and so could act as both. The service only knows accounts.

## Rules that must always hold
1. A bar's pure content is a whole number of milligrams, and every total is the sum of those figures.
2. The bars that I'm offered for a withdrawal are within the tolerance that I asked for.
3. I'm never offered a bar that's reserved or disputed, and no bar is promised twice.
4. No bar moves and no seal changes until two different custodians have confirmed the same seal numbers.
5. A bar is in one place at a time, and gold only comes or goes by a confirmed move or a recorded retest.
6. What the books say about a past date never changes.
