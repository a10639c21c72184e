// The technicians' routes.
import server/db { Tx }
import server/http { Created }
import server/verbs { Verbs }
import ./access { Technician }
import ./job { NewRepair, NewStep }
import ./store
import ./view { JobView }

pub fn add_routes(edit router: http.Router<Text>) {
  router.change("POST /jobs/:id/steps", add_step)
  router.change("POST /jobs/:id/repairs", add_repair)
}

fn add_step(by: Technician, edit tx: Tx, id: Int, new: NewStep) -> Created<JobView> {
  Created(view.show(store.change(edit tx, by.user, id, job => job.add_step(new))))
}

fn add_repair(by: Technician, edit tx: Tx, id: Int, new: NewRepair) -> Created<JobView> {
  Created(view.show(store.change(edit tx, by.user, id, job => job.add_repair(new))))
}
