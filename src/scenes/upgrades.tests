// Each of these starts the server on rows that an older build saved, oldest first.
import sql
import server/db { Schema }
import server/scenarios { TestClient }
import ../database
import ../main { with_database }
import ./prices { step_named }
import ./shop { Person, Shop, admin, expect_conflict, intake, is_refused, is_signed_in, with_token }

with shop

// The migrations that these tests stop short of, and how many come before each. A migration is only
// ever added at the end, so the counts don't change.
table Migration             | earlier: Size {
  add_step_was_closed       | 15
  admin_has_no_stored_token | 17
  add_payment_key           | 18
  add_return_fee            | 23
  customer_stays_once_bound | 28
  add_step_used_by          | 29
}

fn upgrade_from_before(migration: Migration, rows: Sql, scene: fn()) {
  with_database(database.Migrations.steps[..migration.earlier], rows, scene)
}

// In the saved rows, Ann's id is 2 and she has no token.
fn sign_in_ann() -> TestClient {
  with_token("ann", admin().post("/accounts/2/token", "").text_at("token"))
}

// Two jobs with an approved battery. The first one's case is open, and the second's is closed.
const jobs_without_was_closed: Sql = """
  insert into account (name, role) values ('ann', 'customer');
  with added as (
    insert into job (customer_id, device, complaint, approved_cents, awaiting)
    values (2, 'Open', 'Dies fast', 12000, array['parts']),
      (2, 'Closed', 'Dies fast', 12000, array['parts'])
    returning id)
  insert into decision (job_id, approve, decline, total_cents)
  select id, array[1], array[]::bigint[], 12000 from added;
  insert into step (job_id, number, name, kind, cents, stage)
  values (1, 1, 'Open the case', 'access', 4000, 'open'),
    (2, 1, 'Open the case', 'access', 4000, 'idle');
  insert into repair
    (job_id, number, title, steps, depends_on, part, part_cents, is_part_missing, status)
  select id, 1, 'Battery', array[1], array[]::bigint[], 'B', 8000, true, 'approved' from job
  """

test "jobs that were saved before closings were recorded keep working" {
  upgrade_from_before(:add_step_was_closed, jobs_without_was_closed, () => {
    ann = sign_in_ann()
    walk_away = `{"decline": [1], "total_cents": 0}`
    expect admin().post("/jobs/1/steps/1/closed", "").int_at("bill.total_cents") == 12_000
    expect_conflict(ann.post("/jobs/1/decisions", walk_away), "work_started")
    expect ann.post("/jobs/2/decisions", walk_away).status() == 200
  })
}

const stored_tokens: Sql = """
  update account set token_hash = sha256('a second token for the admin');
  insert into account (name, role, token_hash) values ('mia', 'manager', sha256('a token for mia'))
  """

test "a token that was once stored for the admin stops working, and no other does" {
  upgrade_from_before(:admin_has_no_stored_token, stored_tokens, () => {
    expect not is_signed_in(with_token("spare", "a second token for the admin"))
    expect is_signed_in(with_token("mia", "a token for mia")) and is_signed_in(admin())
    expect is_refused("update account set token_hash = sha256('another') where id = 1")
  })
}

const job_with_twin_steps: Sql = """
  insert into account (name, role) values ('ann', 'customer');
  insert into job (customer_id, device, complaint) values (2, 'ThinkPad', 'Keys stick');
  insert into step (job_id, number, name, kind, cents)
  values (1, 1, 'Open the case', 'access', 4000), (1, 2, 'Open  the case', 'access', 4000)
  """

test "a job that was saved with two names that match keeps both, and keeps working" {
  upgrade_from_before(:add_payment_key, job_with_twin_steps, () => {
    ann = sign_in_ann()
    shop = Shop {
      customer: Person { id: 2, client: ann },
      technician: admin(),
      counter: admin(),
      path: "/jobs/1",
    }

    expect shop.bench("/steps", step_named("Open   the case")).text_at("code") == "step_exists"
    expect admin().put("/jobs/1/steps/2", step_named("Open the case")).text_at("code")
      == "step_exists"
    expect admin().put("/jobs/1/steps/2", step_named("Open  the case", 500)).status() == 200
    expect shop.bench("/steps", step_named("Lift the keys", 100)).status() == 201
    expect shop.bench("/repairs", `{"title": "Keys", "steps": [1, 2]}`).status() == 201
    expect shop.decide(`{"approve": [1], "total_cents": 4500}`).status() == 200
    shop.work("steps/1/done steps/2/done repairs/1/finished steps/1/closed steps/2/closed")

    job = shop.invoice()
    expect job.int_at("invoice.total_cents") == 4500
    expect job.text_at("steps.0.name") == "Open the case"
    expect job.text_at("steps.1.name") == "Open  the case"
  })
}

// Its 10000 has been paid in part, twice.
const job_with_keyless_payments: Sql = """
  insert into account (name, role) values ('ann', 'customer');
  with added as (
    insert into job
      (customer_id, device, complaint, approved_cents, invoiced_cents, paid_cents, awaiting)
    values (2, 'ThinkPad', 'Keys stick', 10000, 10000, 2000, array['payment'])
    returning id),
  decided as (
    insert into decision (job_id, approve, decline, total_cents)
    select id, array[1], array[]::bigint[], 10000 from added),
  listed as (
    insert into step (job_id, number, name, kind, cents, stage, billed_for, is_covered)
    select id, 1, 'Clean the keys', 'once', 10000, 'done', array[1], true from added),
  finished as (
    insert into repair (job_id, number, title, steps, depends_on, part_cents, status)
    select id, 1, 'Keyboard', array[1], array[]::bigint[], 0, 'finished' from added)
  insert into payment (job_id, cents, taken_by) select id, 1000, 1 from added, generate_series(1, 2)
  """

test "a job whose payments were saved without keys takes the rest" {
  upgrade_from_before(:add_payment_key, job_with_keyless_payments, () => {
    paid = admin().with_header("idempotency-key", "k").post("/jobs/1/payments", `{"cents": 8000}`)
    expect paid.int_at("invoice.due_cents") == 0
    expect admin().get("/jobs/1/payments").int_at("items.size") == 3
  })
}

test "a payment that was saved before voiding counts until it's voided" {
  upgrade_from_before(:add_payment_key, job_with_keyless_payments, () => {
    expect admin().post("/jobs/1/payments/2/voided", "").int_at("invoice.paid_cents") == 1000
    record = admin().get("/jobs/1/payments")
    expect record.json_at("items.0.is_voided") == "false"
    expect record.json_at("items.1.is_voided") == "true"
  })
}

// In each, an approved fan depends on an approved board that's on order. The battery is declined
// in the first, undecided in the second and approved in the third. The fourth has a lid to close,
// and the fifth a final test that's due.
const jobs_listed_for_work: Sql = """
  insert into account (name, role) values ('ann', 'customer');
  with cases (id, battery, lid, test, awaiting) as (values
    (1, 'declined', 'idle', 'idle', array['parts', 'work']),
    (2, 'proposed', 'idle', 'idle', array['consent', 'parts', 'work']),
    (3, 'approved', 'idle', 'idle', array['parts', 'work']),
    (4, 'withdrawn', 'open', 'idle', array['parts', 'work']),
    (5, 'finished', 'idle', 'due', array['parts', 'work'])),
  added as (
    insert into job (id, customer_id, device, complaint, approved_cents, awaiting)
    select id, 2, 'ThinkPad', 'Dead', 44500, awaiting from cases),
  decided as (
    insert into decision (job_id, approve, decline, total_cents)
    select id, array[2, 3], array[]::bigint[], 44500 from cases),
  listed as (
    insert into step (job_id, number, name, kind, cents, stage, billed_for, is_covered)
    select id, 1, 'Open the case', 'access', 4000, 'idle', array[]::int[], false from cases
    union all select id, 2, 'Lift the lid', 'access', 0, lid, array[]::int[], false from cases
    union all select id, 3, 'Final test', 'finishing', 0, test,
      case when test = 'due' then array[1] else array[]::int[] end, test = 'due' from cases)
  insert into repair
    (job_id, number, title, steps, depends_on, part, part_cents, is_part_missing, status)
  select id, 1, 'Battery', array[3], array[]::int[], 'B', 8000, false, battery from cases
  union all select id, 2, 'Board', array[1], array[]::int[], 'B', 30000, true, 'approved' from cases
  union all select id, 3, 'Fan', array[1], array[2], 'F', 2500, false, 'approved' from cases
  """

test "saved jobs that only wait for a prerequisite's part leave the work list, and no others do" {
  upgrade_from_before(:add_payment_key, jobs_listed_for_work, () => {
    listed = admin().get("/jobs")
    awaited = [`["parts"]`, `["consent","parts"]`] + List.filled(3, `["parts","work"]`)
    for at, expected in awaited {
      expect listed.json_at("items.{at}.awaiting") == expected
      expect admin().get("/jobs/{at + 1}").json_at("awaiting") == expected
    }

    work = admin().get("/jobs?awaiting=work")
    expect work.int_at("items.size") == 3 and work.int_at("items.0.id") == 3
    expect admin().post("/jobs/1/steps/1/done", "").json_at("awaiting") == `["parts"]`
    expect admin().post("/jobs/1/repairs/2/part-arrived", "").json_at("awaiting") == `["work"]`
  })
}

const job_opened_before_stops: Sql = """
  insert into account (name, role) values ('ann', 'customer');
  with added as (
    insert into job (customer_id, device, complaint, approved_cents, awaiting)
    values (2, 'ThinkPad', 'Dies fast', 14500, array['work'])
    returning id),
  decided as (
    insert into decision (job_id, approve, decline, total_cents)
    select id, array[1], array[2], 14500 from added),
  listed as (
    insert into step (job_id, number, name, kind, cents, stage)
    values (1, 1, 'Open the case', 'access', 4000, 'open'),
      (1, 2, 'Swap battery', 'once', 1500, 'idle'),
      (1, 3, 'Swap board', 'once', 3000, 'idle'),
      (1, 4, 'Final test', 'finishing', 1000, 'idle'))
  insert into repair
    (job_id, number, title, steps, depends_on, part, part_cents, is_part_missing, status)
  values (1, 1, 'Battery', array[1, 2, 4], array[]::int[], 'B', 8000, false, 'approved'),
    (1, 2, 'Board', array[1, 3, 4], array[]::int[], 'B', 30000, true, 'declined'),
    (1, 3, 'Fan', array[1], array[2], 'F', 2500, false, 'proposed')
  """

test "a repair on a job that was saved before stops can be stopped" {
  upgrade_from_before(:add_return_fee, job_opened_before_stops, () => {
    ann = sign_in_ann()
    expect ann.get("/jobs/1/decisions").json_at("items.0.stop") == "[]"
    expect ann.get("/jobs/1").json_at("repairs.1.part")
      == `{"name":"B","cents":30000,"return_fee_cents":0,"is_missing":true,"is_ordered":false,"is_fitted":false}`
    expect ann.post("/jobs/1/decisions", `{"stop": [1], "total_cents": 4000}`)
        .int_at("bill.total_cents")
      == 4000
  })
}

// Bob's id is 3. Ann has decided on the second job, and not on the first.
const jobs_opened_before_corrections: Sql = """
  insert into account (name, role) values ('ann', 'customer'), ('bob', 'customer');
  with added as (
    insert into job (customer_id, device, complaint, approved_cents)
    values (2, 'ThinkPad T48', 'Hot', null), (2, 'ThinkPad T48', 'Hot', 0)
    returning id, approved_cents)
  insert into decision (job_id, approve, decline, total_cents)
  select id, array[]::bigint[], array[]::bigint[], 0 from added where approved_cents = 0
  """

test "jobs that were saved before corrections can be corrected" {
  upgrade_from_before(:customer_stays_once_bound, jobs_opened_before_corrections, () => {
    opened_at = admin().get("/jobs/1").text_at("opened_at")
    moved = admin().put("/jobs/1", intake(3))
    expect moved.int_at("customer_id") == 3 and moved.text_at("opened_at") == opened_at
    expect admin().get("/jobs/1").body == moved.body
    expect admin().get("/jobs/2").text_at("device") == "ThinkPad T48"

    expect_conflict(admin().put("/jobs/2", intake(3)), "already_decided")
    expect admin().put("/jobs/2", intake(2)).text_at("device") == "ThinkPad T480"
  })
}

// Each has a finished battery, which the case's first opening is billed for, and a board. The
// second also has a finished fan, which a repeat is billed for.
const jobs_without_used_by: Sql = """
  insert into account (name, role) values ('ann', 'customer');
  with cases (id, board, billed_for) as (values
    (1, 'finished', array[1]), (2, 'finished', array[1, 3]),
    (3, 'stopped', array[1]), (4, 'approved', array[1])),
  added as (
    insert into job (id, customer_id, device, complaint, approved_cents, awaiting)
    select id, 2, 'ThinkPad', 'Dead', 48500, array['work'] from cases),
  decided as (
    insert into decision (job_id, approve, decline, total_cents)
    select id, array[1, 2], array[]::bigint[], 48500 from cases),
  listed as (
    insert into step (job_id, number, name, kind, cents, stage, billed_for, is_covered)
    select id, 1, 'Open the case', 'access', 4000, 'open', billed_for, true from cases)
  insert into repair (job_id, number, title, steps, depends_on, part, part_cents, status)
  select id, 1, 'Battery', array[1], array[]::int[], 'B', 8000, 'finished' from cases
  union all select id, 2, 'Board', array[1], array[]::int[], 'B', 30000, board from cases
  union all select 2, 3, 'Fan', array[1], array[]::int[], 'F', 2500, 'finished'
  """

test "a saved job keeps a withdrawn repair's charge just if its record shows that it was shared" {
  upgrade_from_before(:add_step_used_by, jobs_without_used_by, () => {
    for (id, left) in [(1, 34_000), (2, 36_500), (3, 0), (4, 34_000)] {
      job = admin().post("/jobs/{id}/repairs/1/withdrawn", "")
      expect job.int_at("bill.total_cents") == left and admin().get("/jobs/{id}").body == job.body
    }

    // The board still needs one opening.
    expect admin().post("/jobs/2/repairs/3/withdrawn", "").int_at("bill.total_cents") == 34_000
  })
}

const job_with_stranded_fan: Sql = """
  insert into account (name, role) values ('ann', 'customer');
  with added as (
    insert into job (customer_id, device, complaint, awaiting)
    values (2, 'ThinkPad', 'Dead', array['consent'])),
  listed as (
    insert into step (job_id, number, name, kind, cents)
    values (1, 1, 'Open the case', 'access', 4000))
  insert into repair (job_id, number, title, steps, depends_on, part, part_cents, status)
  values (1, 1, 'Battery', array[1], array[]::int[], 'B', 8000, 'withdrawn'),
    (1, 2, 'Board', array[1], array[]::int[], 'B', 30000, 'proposed'),
    (1, 3, 'Fan', array[1], array[1], 'F', 2500, 'proposed')
  """

test "a saved job keeps an undecided repair that depends on a withdrawn one, and keeps working" {
  upgrade_from_before(:add_step_used_by, job_with_stranded_fan, () => {
    job = admin().get("/jobs/1")
    expect job.text_at("repairs.2.status") == "proposed"
    expect job.json_at("repairs.2.adds_cents") == "null"
    expect admin().post("/jobs/1/repairs/2/withdrawn", "").json_at("awaiting") == `["invoice"]`
    expect admin().post("/jobs/1/invoice", "").status() == 201
  })
}

// In each, an approved fan is out of stock, and depends on a board. That's undecided in the first
// three. The battery is declined in the first, approved in the second, and out of stock too in the
// third. In the fourth, the board is approved.
const jobs_listed_for_parts: Sql = """
  insert into account (name, role) values ('ann', 'customer');
  with cases (id, battery, is_missing, board, awaiting) as (values
    (1, 'declined', true, 'proposed', array['consent', 'parts']),
    (2, 'approved', false, 'proposed', array['consent', 'parts', 'work']),
    (3, 'approved', true, 'proposed', array['consent', 'parts']),
    (4, 'declined', false, 'approved', array['parts', 'work'])),
  added as (
    insert into job (id, customer_id, device, complaint, approved_cents, awaiting)
    select id, 2, 'ThinkPad', 'Dead', 44500, awaiting from cases),
  decided as (
    insert into decision (job_id, approve, decline, total_cents)
    select id, array[3], array[]::bigint[], 44500 from cases),
  listed as (
    insert into step (job_id, number, name, kind, cents)
    select id, 1, 'Open the case', 'access', 4000 from cases)
  insert into repair
    (job_id, number, title, steps, depends_on, part, part_cents, is_part_missing, status)
  select id, 1, 'Battery', array[1], array[]::int[], 'B', 8000, is_missing, battery from cases
  union all select id, 2, 'Board', array[1], array[]::int[], 'B', 30000, false, board from cases
  union all select id, 3, 'Fan', array[1], array[2], 'F', 2500, true, 'approved' from cases
  """

test "saved jobs whose missing parts can't be ordered leave the list for parts, and no others do" {
  upgrade_from_before(:add_step_used_by, jobs_listed_for_parts, () => {
    listed = admin().get("/jobs")
    awaited = [`["consent"]`, `["consent","work"]`, `["consent","parts"]`, `["parts","work"]`]
    for at, expected in awaited {
      expect listed.json_at("items.{at}.awaiting") == expected
      expect admin().get("/jobs/{at + 1}").json_at("awaiting") == expected
    }

    parts = admin().get("/jobs?awaiting=parts")
    expect parts.int_at("items.size") == 2 and parts.int_at("items.0.id") == 3
  })
}
