# Reviews

## 2027-01-09, at 9cca346

### What I tried
All on the built server, with Postgres.
- Odd text, numbers, queries and idempotency keys. Strangers, another customer and the wrong staff.
- About 70,000 random actions on 900 jobs, most of them by eight callers on two copies, with one copy
  killed and restarted meanwhile. None got a 500, the board matched every job, no job changed hands
  after a decision, and each could then be stopped, invoiced within its approved total, and paid.
- 600 of those jobs were saved by older builds: 85b5750, which was then replaced, and ff6d81f, which
  went on running beside this one.
- Moves that race two customers' decisions and the replacement of both their tokens.
- The largest job with 32 callers at once, and a job's 1,001st decision.

I found one small bug. No customer was billed over their approved total, or saw another's job.

In the cases below, step 1 is "Open the case" (`access`, 4000), and every repair needs it. The parts are
a battery at 8000, a fan at 2500, a keyboard at 6000 and a board at 30000.

### Bug: work goes unpaid, though the shop never withdrew the repair that it was done for
**Input.** Repair 1 is the battery, and repair 2 is the fan.
1. Ann approves 1 and declines 2, at 12000. Step 1 is done, for the battery alone.
2. She can't just decline 1 (409 `work_started`). But she approves 2 and declines 1 at 6500, and gets 200.
3. The shop can't get the fan, so it withdraws 2, closes the case and issues the invoice.

**The right answer** is that the opening is paid for: 4000, as it is if she stops the battery. Rule 7 in
NOTES.md says "work that was done for a repair that the shop hasn't withdrawn is paid for". The
shop is to bear "work that was done only for a repair that it withdraws", and this wasn't.

**The program** invoices 0, with the battery `declined` and the fan `withdrawn`. It does the same if
both were approved from the start. The finer rules in NOTES.md allow the swap in 2, and the claims
allow the write-off in 3, so the owner may prefer to change rule 7.

### For the owner to decide
README.md or NOTES.md names each of these, and I saw each. The likeliest to hurt come first.
1. **The wrong customer can keep a job for good.** Once Ann has sent any decision, even
   `{"total_cents": 0}`, moving the job to Bob gets 409 `already_decided`. The ticket allowed a move until
   the invoice. She can still read the job after it's withdrawn and invoiced, and he never can. If the
   battery was already finished, the way out in NOTES.md doesn't clear her either: it can't be withdrawn,
   so she's invoiced 12000 for his laptop.
2. **The counter can consent for a customer.** It replaces Ann's token and approves with the new one.
   The record of decisions doesn't show that it wasn't her.
3. **A part that's fitted but not yet recorded is free.** Step 1 and "Swap battery" (`once`, 1500) are
   recorded as done, but `part-fitted` isn't. Ann stops the repair for 5500, with nothing for the battery,
   and `part-fitted` then gets 409.
4. **A customer can pay for an opening that the shop wrote off.** Ann approves the battery, and a fan that
   depends on an undecided board. The case is opened and closed, and the shop withdraws the battery. She
   then approves the keyboard. With nothing done since, declining everything gets `work_started`, and
   stopping the keyboard costs her 4000.
5. **The same waiting fan gets her a repeat for free.** The battery is finished and the case is closed.
   She approves the keyboard and declines the board and the fan, in one decision. The case has to be opened
   again only for the keyboard, but the invoice has one opening (18000, not 22000).
6. **A repair that the shop lists again can cost a second opening.** Ann approves the battery and the fan
   at 14500. The battery is finished and the case is closed. The shop withdraws the fan and lists it again,
   and the same work is now 18500.
7. **A step can be replaced between the quote and the decision.** A technician corrects step 1 to "Wipe the
   disk" (`once`, 4000), and Ann's approval at the earlier total is accepted.
8. **Steps whose names nearly match are both charged,** such as "Open" and "Open.".
9. **After 1,000 decisions a customer can't stop a repair.** The quote gets 200, and the decision `job_full`.

### Noticed
- If a job's reply is over 1 MiB, a clerk's repeated payment gets 409 `already_done`, and not the first
  reply as NOTES.md says. It's counted once. That took the largest job, with all its text in emoji.
- In a scratch copy, all 159 claims were still proved with five slips at once: a job's reply never showed
  `parts` or the ceiling, the board's filter was reversed, the quote route swapped `decline` and `stop`, and
  a correction ignored a decision that names no repair. The program has none of those slips, but README.md
  read as if the proofs ruled some of them out.

## 2027-01-09, a second review, at c67afad

### What I tried
All on the built server, with Postgres, and mostly where the first review didn't look.
- 150 jobs from intake to payment while the connection to the database was cut about 1,300 times, 425
  of them just after a commit. Retried under its key, every change was saved exactly once.
- Upgrades through 7c70551, a940e81 and 5f17de3 to this build, with 20,000 random actions along the
  way, and then a dump and a restore. No upgrade changed a total, and all 320 jobs could be invoiced.
- A shop with 200,000 jobs and 50,000 customers, where the slowest request that I timed took 17 ms.
  Paging through the board while jobs were paid off missed none.
- Two managers replacing each other's tokens, a job that stays locked, bodies that are cut short,
  callers who hang up, misspelled and repeated fields and headers, and step names in other scripts.
- A shop's everyday slips, against the rules in NOTES.md.

I found one very small bug. Nothing was lost or counted twice by a retry. The prices below are the
first review's.

### Bug: a step's name in Turkish capitals is charged as a second step
**Input.** List "Kapağı aç" and then "KAPAĞI AÇ", both `access` at 4000. The battery needs the first,
and the fan the second. Ann approves both.

**The right answer** is 409 `step_exists` for the second name, so that the repairs share one step and
cost 14500. The names differ only in case, and README.md says "Case is ignored".

**The program** lists both, and charges 18500. "İ" and "i" don't match either. German and Greek
capitals do. If the shop never writes Turkish, the owner may prefer to name the exception.

### For the owner to decide
README.md or NOTES.md names each of these, and I saw each. They're numbered on from the first review's,
with the likeliest to hurt first.

10. **A repair that's marked finished by mistake has to be billed.** Ann approves the battery and the
    board, and the technician finishes 2 when he meant 1. The board can then be neither withdrawn nor
    stopped (409 `repair_closed`), and there's no discount. She's invoiced 42000, even if it's never done.
11. **A mistyped payment stands.** Ann pays 1200 of 12000, and the clerk types 12000. The job awaits
    nothing, and no route can take that back or record what she really paid.
12. **A new finding can't become the prerequisite of an approved repair.** With the case open for the
    battery, the technician finds that it needs a new connector. If he lists that as a supplement, Ann can
    decline it and the battery stays approved, against the spirit of rule 4. If he lists the battery again
    to depend on it and withdraws the first, she can decline both, and the opening is invoiced at 0.
13. **Listing a repair again drops the undecided ones that depend on it.** The fan depends on the
    battery, which is withdrawn and listed again, as NOTES.md says to change it. The fan still shows as
    `proposed` with `adds_cents` 2500, but can never be approved. It leaves the estimate, and the job is
    invoiced without Ann's answer. A new repair that depends on the withdrawn one gets 201, and the same fate.
14. **Mending a typo can undo a move.** One clerk moves a job from Ann to Bob. Another, who fetched it
    earlier, corrects the device, and has to send a `customer_id` too. That gets 200, and Ann can read the
    job again while Bob gets 404. Nothing records it.
15. **One wrong id closes a new job for good.** `POST /jobs/:id/invoice` on a job that still awaits its
    estimate gets 201. It awaits nothing from then on, and takes no steps.
16. **The board asks for a part whose order can't be recorded.** Ann approves a fan that's out of stock,
    with a return fee of 500, and that depends on an undecided board. The job awaits `parts`, but
    `part-ordered` gets 409 `not_approved`. If the counter has ordered it, she still declines for nothing.
    The fee is also lost if `part-arrived` is recorded before `part-ordered`.
17. **A laptop can go home with a new part and no final test.** The battery is swapped and fitted, and
    Ann stops the repair. Its `finishing` step, "Reassemble and test", then gets 409 `not_due`, so the shop
    can neither record it nor charge for it.

### Noticed
- A quote ignores a query name that it doesn't know, so `approve[]=2` gets 200 and the price without
  repair 2. A decision at that total would be refused. The board ignores a misspelled filter too.
- The search for a customer ignores case, but doesn't find "O’Brien" by "O'Brien", or "José" if its accent
  was typed the other way. A customer's name may be all spaces.
- While one of an account's changes waits for a locked job, its changes to other jobs wait too, here for
  29 s. That would matter if several technicians shared a token.
