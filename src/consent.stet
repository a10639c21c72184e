// The routes by which a customer prices and decides on their repairs.
import server/db { Tx }
import server/http
import server/verbs { Verbs }
import ./access { Customer, User }
import ./job { Decision }
import ./lines { RepairNumbers }
import ./store
import ./view { Bill, JobView }

pub fn add_routes(edit router: http.Router<Text>) {
  router.query("GET /jobs/:id/quote", quote)
  router.change("POST /jobs/:id/decisions", decide)
}

data Choice is http.Query { approve: RepairNumbers = [], decline: RepairNumbers = [] }

// Staff may ask too, to talk a customer through their choices.
fn quote(user: User, edit tx: Tx, id: Int, choice: Choice) -> Bill {
  quoted = store.read(edit tx, user, id).job.quote(choice.approve, choice.decline)
  view.bill(quoted.steps, quoted.repairs)
}

fn decide(by: Customer, edit tx: Tx, id: Int, decision: Decision) -> JobView {
  view.show(store.change(edit tx, by.user, id, job => job.decide(decision)))
}
