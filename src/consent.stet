// The routes by which a customer prices and decides on their repairs.
import error
import json { Json }
import sql { Row }
import server/db { Page, Tx }
import server/http
import server/owned
import server/row
import server/verbs { Verbs }
import ./access { Customer, User }
import ./choice { Choice }
import ./job { Amount }
import ./lines { RepairNumbers }
import ./store
import ./view { Bill, JobView }

pub fn add_routes(edit router: http.Router<access.Login>) {
  router.query("GET /jobs/:id/quote", quote)
  router.change("POST /jobs/:id/decisions", decide)
  router.query("GET /jobs/:id/decisions", list_decisions)
}

// Staff may ask too, to talk a customer through their choices.
fn quote(user: User, edit tx: Tx, id: Int, choice: Choice) -> Bill {
  quoted = store.read(edit tx, user, id).job.quote(choice)
  view.bill(quoted.steps, quoted.repairs)
}

// The body of a decision. It spells out a Choice's lists, because with `format.Flat<Choice>` a body
// that has two faults would no longer be refused for the first.
data Decision is Json {
  approve: RepairNumbers = [],
  decline: RepairNumbers = [],
  stop: RepairNumbers = [],
  total_cents: Amount,  // The price of all that's then approved, as it was quoted.
  ceiling_cents: Amount? = none,
}

const max_decisions = 1_000

fn decide(by: Customer, edit tx: Tx, id: Int, decision: Decision) -> JobView {
  choice = Choice { approve: decision.approve, decline: decision.decline, stop: decision.stop }
  stored = store.change(edit tx, by.user, id, job => {
    job.decide(choice, decision.total_cents, decision.ceiling_cents)
  })

  decisions = access.decisions(by.user, id)
  if row.required(tx.one<Int>("select count(*) from {decisions}")) >= max_decisions {
    fail error.conflict("a job has at most {max_decisions} decisions", code: "job_full")
  }

  tx.execute("""
    insert into {decisions} (approve, decline, stop, total_cents, ceiling_cents)
    values (
      {choice.approve}::bigint[], {choice.decline}::bigint[], {choice.stop}::bigint[],
      {decision.total_cents}, {stored.job.money.ceiling_cents})
    """)
  view.show(stored)
}

data PastDecision is Row {
  id: Int,
  approve: List<Int>,
  decline: List<Int>,
  stop: List<Int>,
  total_cents: Int,
  ceiling_cents: Int?,
  decided_at: Moment,
}

PastDecision is Json { writes_null = true }

// The record of what the customer agreed to, oldest first.
fn list_decisions(
  user: User,
  edit tx: Tx,
  id: Int,
  paging: owned.Wanted<100>,
) -> Page<PastDecision> {
  _ = store.find_intake(edit tx, user, id)
  tx.page<PastDecision>(access.decisions(user, id), "id", paging.page())
}
