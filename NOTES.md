# Notes

## Open questions about the spec
- **When does a late approval "really require" repeating a step?** Taken as: when the customer
  approves, the step has been undone (the case is closed again, or the final test has been run), and
  no repair that's already approved is waiting for it. If the shop has to do it again anyway, it's
  free.
- **Does the ceiling approve anything by itself?** Taken as no. It only refuses approvals, and a
  supplement needs the customer's consent even if it fits under the ceiling.
- **May a repair be approved while one that it depends on is undecided?** Taken as yes, since the
  spec only rules out a declined one. Its work can't start until that one is approved too.
- **May a customer take an approval back?** Taken as yes, unless the repair is finished, or that
  would leave a step that's been done with no approved repair to pay for it.

## Rules that must always hold
1. I'm billed only for repairs that I approved and that the shop finished.
2. My invoice is never more than the total that I last approved, and that's never over my ceiling.
3. I pay once for a step that my repairs share, unless I approved one so late that it really had to
   be done again.
4. None of my repairs is approved while one that it depends on is declined.
5. I never pay more than my invoice, and it doesn't change once I have it.
6. Only I decide on my repairs, and no other customer sees my job.
