# Reviews

## 2027-01-09, at 9cca346

### What I tried
All on the built server, with Postgres.
- Odd text, numbers, queries and idempotency keys. Strangers, another customer and the wrong staff.
- About 70,000 random actions on 900 jobs, most of them by eight callers on two copies, with one copy
  killed and restarted meanwhile. None got a 500, the board matched every job, no job changed hands
  after a decision, and each could then be stopped, invoiced within its approved total, and paid.
- 600 of those jobs were saved by older builds: 85b5750, which was then replaced, and ff6d81f, which
  went on running beside this one.
- Moves that race two customers' decisions and the replacement of both their tokens.
- The largest job with 32 callers at once, and a job's 1,001st decision.

I found one small bug. No customer was billed over their approved total, or saw another's job.

In the cases below, step 1 is "Open the case" (`access`, 4000), and every repair needs it. The parts are
a battery at 8000, a fan at 2500, a keyboard at 6000 and a board at 30000.

### Bug: work goes unpaid, though the shop never withdrew the repair that it was done for
**Input.** Repair 1 is the battery, and repair 2 is the fan.
1. Ann approves 1 and declines 2, at 12000. Step 1 is done, for the battery alone.
2. She can't just decline 1 (409 `work_started`). But she approves 2 and declines 1 at 6500, and gets 200.
3. The shop can't get the fan, so it withdraws 2, closes the case and issues the invoice.

**The right answer** is that the opening is paid for: 4000, as it is if she stops the battery. Rule 7 in
NOTES.md says "work that was done for a repair that the shop hasn't withdrawn is paid for". The
shop is to bear "work that was done only for a repair that it withdraws", and this wasn't.

**The program** invoices 0, with the battery `declined` and the fan `withdrawn`. It does the same if
both were approved from the start. The finer rules in NOTES.md allow the swap in 2, and the claims
allow the write-off in 3, so the owner may prefer to change rule 7.

### For the owner to decide
README.md or NOTES.md names each of these, and I saw each. The likeliest to hurt come first.
1. **The wrong customer can keep a job for good.** Once Ann has sent any decision, even
   `{"total_cents": 0}`, moving the job to Bob gets 409 `already_decided`. The ticket allowed a move until
   the invoice. She can still read the job after it's withdrawn and invoiced, and he never can. If the
   battery was already finished, the way out in NOTES.md doesn't clear her either: it can't be withdrawn,
   so she's invoiced 12000 for his laptop.
2. **The counter can consent for a customer.** It replaces Ann's token and approves with the new one.
   The record of decisions doesn't show that it wasn't her.
3. **A part that's fitted but not yet recorded is free.** Step 1 and "Swap battery" (`once`, 1500) are
   recorded as done, but `part-fitted` isn't. Ann stops the repair for 5500, with nothing for the battery,
   and `part-fitted` then gets 409.
4. **A customer can pay for an opening that the shop wrote off.** Ann approves the battery, and a fan that
   depends on an undecided board. The case is opened and closed, and the shop withdraws the battery. She
   then approves the keyboard. With nothing done since, declining everything gets `work_started`, and
   stopping the keyboard costs her 4000.
5. **The same waiting fan gets her a repeat for free.** The battery is finished and the case is closed.
   She approves the keyboard and declines the board and the fan, in one decision. The case has to be opened
   again only for the keyboard, but the invoice has one opening (18000, not 22000).
6. **A repair that the shop lists again can cost a second opening.** Ann approves the battery and the fan
   at 14500. The battery is finished and the case is closed. The shop withdraws the fan and lists it again,
   and the same work is now 18500.
7. **A step can be replaced between the quote and the decision.** A technician corrects step 1 to "Wipe the
   disk" (`once`, 4000), and Ann's approval at the earlier total is accepted.
8. **Steps whose names nearly match are both charged,** such as "Open" and "Open.".
9. **After 1,000 decisions a customer can't stop a repair.** The quote gets 200, and the decision `job_full`.

### Noticed
- If a job's reply is over 1 MiB, a clerk's repeated payment gets 409 `already_done`, and not the first
  reply as NOTES.md says. It's counted once. That took the largest job, with all its text in emoji.
- In a scratch copy, all 159 claims were still proved with five slips at once: a job's reply never showed
  `parts` or the ceiling, the board's filter was reversed, the quote route swapped `decline` and `stop`, and
  a correction ignored a decision that names no repair. The program has none of those slips, but README.md
  read as if the proofs ruled some of them out.
