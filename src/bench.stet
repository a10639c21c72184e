// The routes that write an estimate and record the work. Most are for technicians, but the counter
// may also order a part, record its arrival or withdraw a repair.
import server/db { Tx }
import server/http { Created }
import server/verbs { Verbs }
import ./access { Employee, Technician }
import ./requests { NewRepair, NewStep }
import ./store
import ./view { JobView }

pub fn add_routes(edit router: http.Router<access.Login>) {
  router.change("POST /jobs/:id/steps", add_step)
  router.change("POST /jobs/:id/repairs", add_repair)
  router.change("PUT /jobs/:id/steps/:number", correct_step)
  router.change("POST /jobs/:id/repairs/:number/withdrawn", withdraw_repair)
  router.change("POST /jobs/:id/steps/:number/done", do_step)
  router.change("POST /jobs/:id/steps/:number/closed", close_step)
  router.change("POST /jobs/:id/repairs/:number/part-ordered", order_part)
  router.change("POST /jobs/:id/repairs/:number/part-arrived", receive_part)
  router.change("POST /jobs/:id/repairs/:number/part-fitted", fit_part)
  router.change("POST /jobs/:id/repairs/:number/finished", finish_repair)
}

fn add_step(by: Technician, edit tx: Tx, id: Int, new: NewStep) -> Created<JobView> {
  Created(view.show(store.change(edit tx, by.user, id, job => job.add_step(new))))
}

fn add_repair(by: Technician, edit tx: Tx, id: Int, new: NewRepair) -> Created<JobView> {
  Created(view.show(store.change(edit tx, by.user, id, job => job.add_repair(new))))
}

fn correct_step(by: Technician, edit tx: Tx, id: Int, number: Int, new: NewStep) -> JobView {
  view.show(store.change(edit tx, by.user, id, job => job.correct_step(number, new)))
}

// The counter needs this too, for a customer who never answers.
fn withdraw_repair(by: Employee, edit tx: Tx, id: Int, number: Int) -> JobView {
  view.show(store.change(edit tx, by.user, id, job => job.withdraw_repair(number, by.is_manager)))
}

fn do_step(by: Technician, edit tx: Tx, id: Int, number: Int) -> JobView {
  view.show(store.change(edit tx, by.user, id, job => job.do_step(number)))
}

fn close_step(by: Technician, edit tx: Tx, id: Int, number: Int) -> JobView {
  view.show(store.change(edit tx, by.user, id, job => job.close_step(number)))
}

fn order_part(by: Employee, edit tx: Tx, id: Int, number: Int) -> JobView {
  view.show(store.change(edit tx, by.user, id, job => job.order_part(number)))
}

// Deliveries often come to the counter.
fn receive_part(by: Employee, edit tx: Tx, id: Int, number: Int) -> JobView {
  view.show(store.change(edit tx, by.user, id, job => job.receive_part(number)))
}

fn fit_part(by: Technician, edit tx: Tx, id: Int, number: Int) -> JobView {
  view.show(store.change(edit tx, by.user, id, job => job.fit_part(number)))
}

fn finish_repair(by: Technician, edit tx: Tx, id: Int, number: Int) -> JobView {
  view.show(store.change(edit tx, by.user, id, job => job.finish_repair(number)))
}
