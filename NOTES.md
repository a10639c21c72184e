# Notes

## Open questions about the spec
None.

## Rules that must always hold
These are in a customer's words.
1. I'm billed only for repairs that I approved, and that the shop finished or I stopped. For one that
   I stopped, I pay for just the steps that were really done, and either the part that was fitted or
   the return fee that was listed when I approved it.
2. My invoice is never more than the total that I last approved, and that's never over my ceiling.
3. I pay once for a step that my repairs share, unless I approved one so late that it really had to
   be done again.
4. None of my repairs is approved while one that it depends on is declined.
5. I never pay more than my invoice, and it doesn't change once I have it, even if a payment is voided.
   What I've paid is the sum of my payments that aren't voided. One that's sent again under its key is
   never counted twice, even after it's voided.
6. Only I decide on my repairs, and no other customer sees my job. Once I'm told that a job has been
   moved, a new request from the earlier customer can neither read it nor change it.
7. I can't take back an approval so that a step done for it goes unpaid, whether the laptop is open
   or closed. A part that stopping would charge for counts as work done. So work that was done for a
   repair that the shop hasn't withdrawn is paid for, with one exception. A declined repair is never
   billed, so if I leave a done step's charge with another repair, and the shop then withdraws that
   one, the shop bears it.
8. Until the invoice, and within the limit on decisions, I have three ways out:
   - I can take back an approval that no work has been done for, as rule 7 counts work, and within the
     rules below.
   - I can decline an undecided repair, along with the approved ones that depend on it.
   - I can stop all my approved repairs in one decision, and that never raises my total.
9. Once I'm told that a token has been replaced, the old one can change nothing.
10. A correction changes only the job's customer, device and complaint, and one that's refused changes
    nothing.
11. A withdrawal never raises my total, and removes each charge that was only for that repair. On an
    older job it may also drop one that was shared, in spite of rule 7 (see Upgrading in README.md).

## Other rules
These are the ones that neither SPEC.md nor README.md gives.

### Correcting the intake
- Any decision keeps a job from being moved, even one that only declines or sets a ceiling, or whose
  repairs were withdrawn since, because the record doesn't say whose it was. The way out is to withdraw
  the repairs, invoice the job and open another. The earlier customer can still read the first.
- A correction's fields are checked before its job, so an id that isn't a customer's gets
  `no_such_customer` whatever the job. An invoiced job refuses even the values that it has.
- Corrections aren't recorded, and if two clerks correct one job, the later one's three values stand.
  So a clerk who mends a typo can undo another's move.

### Writing the estimate
- A step can be corrected only while it's not in effect, not billed and not part of an approved repair.
- A repair has at most one part, and can depend only on earlier repairs. It can't be edited, so to
  change it, withdraw it and list it again, along with those that depend on it. Steps that were done
  still count. That's also the only way to make a new finding the prerequisite of an approved repair.
- A repair that's listed again doesn't keep its price, since its approval is a new one. If it shared
  the opening of a laptop that's now closed, the customer is asked to pay for a repeat. If it had a
  repeat and the case is open, the shop loses that. Having the new one approved before the old is
  withdrawn avoids both.

### Deciding
- A decision is all or nothing. It agrees to repairs and a total, so closing the case after a quote
  can get it refused, but renaming a step can't.
- A decision is judged by the job as it stood just before it. So approving a prerequisite in the same
  decision doesn't make a stop cost anything, and a repair that it approves shares the steps that a
  repair which it stops was waiting for.
- A ceiling is optional. Once set, it can be moved but not removed, and never below the total. It only
  refuses approvals, so a supplement needs the customer's consent even if it fits.
- A declined repair can still be approved until the invoice, but a withdrawn one can't.
- A late approval is charged for repeating a step only if, when the customer approves, the step has
  been undone (the case is closed again, or the final test has been run), and no repair that's
  already approved is waiting for it. If one is, the repeat is free, even if that one can't start or
  the same decision declines it.

### Prerequisites
- A repair may be approved while one that it depends on is undecided. It *may start* only once all of
  those are approved or finished.
- A repair is *blocked* while one that it depends on is declined, and *blocked for good* once one is
  stopped or withdrawn. A blocked repair doesn't await consent, and isn't in the estimate.
- A repair can't be declined or stopped while an approved one depends on it. One decision may decline
  or stop both.
- An undecided repair keeps its prerequisites from being withdrawn even while it's blocked, so the shop
  withdraws it first. A declined or stopped one doesn't.

### Taking back an approval
- A step that's been done, even if it was closed again, *holds* a repair that needs it and may start,
  if declining that would drop the step's charge. The decline gets 409 `work_started`, and so does its
  quote. A repeat that a late approval added holds nothing until the step is really done again.
- The customer may decline a repair if another that may start pays for that step, even one that the
  same decision approves. The step then holds that one, as it does if the shop withdraws the first.
  They may also decline it if the same decision stops a repair that's billed for the step.
- A repair that can't start yet isn't held, and can't take over the charge for work that's been done,
  since the customer need never decide on its prerequisite. So while every approved repair that needs
  the step is waiting on an undecided one, the customer may decline them, and the charge goes with them.
- While stopping would charge something for a repair's part, declining it gets `work_started` too. So
  a free part holds nothing, and nor does one that's only ordered and has no return fee.

### Stopping a repair
- Deciding on a stopped repair, finishing it or withdrawing it gets 409 `repair_closed`. It awaits
  nothing, and makes no `finishing` step due, so the shop can't record or charge for its final test.
- Stopping a repair that may start bills each done step that would hold it if no other approved repair
  needed that step. It's billed once however many repairs share it, and the others then treat it as if
  a finished repair had paid for it.
- A stopped repair shares a charge only if the step had been done by the stop, and the repair could
  start. It never shares a `finishing` step's.

### Withdrawing a repair
- The shop bears any work that was done only for a repair that it withdraws, and that repair's part.
- An opening that was closed and written off holds no later approval, unless an approved repair is
  still waiting for it then. But an approval that's charged for a step while it's still open or done is
  held by it, even after it's closed.
- When a finished repair is withdrawn, a charge that only approved repairs still share is theirs as if
  it had never been billed. So it holds them if the step has been done, unless that's a `finishing` one.
- A `finishing` step that's due stays due while any finished repair has it, even one that it was
  already done for. Doing it again then costs nothing.

### Recording work and parts
- A `once` or `access` step is recorded only for a repair that may start. The order of a repair's steps
  isn't enforced.
- An `access` step may be closed at any time. Opening it again for a repair that was already approved
  costs the customer nothing.
- A repair is finished only once its part is here, the repairs that it depends on are finished, its
  `once` steps are done and its `access` steps are open. Its `finishing` steps are then due.
- The record that a part was ordered or fitted can't be undone, and outlasts a decline. Finishing a
  repair needs neither record, makes neither, and never bills a return fee.
- A stop charges only for what's been recorded by then. So a part that was fitted but not yet recorded
  isn't billed as fitted, and a return fee is lost if the part's arrival is recorded before its order.

### The board
- A job awaits `parts` just while a repair that may start lacks its part, even if that's on order.
- A job awaits `work` if a step is due, or is open and no approved repair needs it, or if a repair
  *counts as work*. One does only if it may start, its own part is here, and so is the part of every
  repair that it depends on.

### Invoices and payments
- The invoice waits until no repair awaits consent or work, and no step is open or due. The shop can
  withdraw what a customer never answers. A job with nothing finished or stopped is invoiced at 0.
- There's no tax, deposit, discount or refund, and an invoice can't be undone. Nor can a voiding,
  so a payment that's voided by mistake is taken again under a new key. Who voided it isn't recorded.
- For a day, an account that repeats a payment under its key gets the first reply, as it was then, even
  if the payment has been voided since. Its other requests under that key get 409 `key_reused`. Any
  other payment under it on that job gets 409 `payment_exists`, whatever its amount and however much
  later. A refused payment doesn't use up its key.
- If that first reply was over 1 MiB, which takes nearly the largest job, the repeat gets 409
  `already_done` in its place. The payment is still counted once.

### Accounts and queries
- The search for an account matches part of its name and ignores case, but nothing else. It has no
  wildcards, and doesn't find "O’Brien" by "O'Brien", or "José" if its accent was typed the other way. A
  name may be all spaces.
- A query name that a route doesn't know is ignored. So a quote for `approve[]=2` leaves repair 2 out,
  and a misspelled filter lists every job.
- An account's changes take turns, so while one waits for a locked job, its changes to other jobs wait
  too. Give each member of staff their own token.

### Privacy and trust
- Staff can't decide for a customer with their own tokens. But the counter is trusted with customers'
  consent: it can replace a customer's token and decide with the new one, and the record looks the
  same as if the customer had.
- A customer may learn how busy the shop is. Accounts, jobs, decisions and payments are numbered
  across the shop, so the gaps between a customer's own ids count other people's. They say nothing of
  whose those are, or what's in them.
- A read that has already signed in may still be answered after its token is replaced, and one that
  has already begun, after its job is moved.

### Limits
- A job has at most 200 steps, 100 repairs of 30 steps each, and 1,000 decisions. A step or a part
  costs at most $1,000,000. After the last decision, only the shop can take a repair off.
