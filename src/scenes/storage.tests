// Saving and loading a job, and the rules that its rows have to keep.
import json
import random
import server/db
import server/scenarios { Reply }
import server/test_db
import ../choice { Choice }
import ../job
import ../lines { Repair, Step }
import ../main { with_server }
import ../pricing
import ../requests { NewRepair, NewStep }
import ../view
import ./prices {
  all_out_of_stock, approve_battery, battery, battery_only, board, fan, full_steps, with_full_steps,
}
import ./shop {
  admin, ann_and_bob, full_estimate, intake, invoiced_shop, is_refused, shelved_shop,
  shop_with_battery_finished, short_estimate,
}

with shop

// ## Saving and loading

type Action =
  | approve
  | decline
  | stop
  | do_step
  | close_step
  | order_part
  | receive_part
  | fit_part
  | finish
  | withdraw

// Makes a change to a job in memory, and returns the path and the body that ask the server for it.
fn act(edit kept: job.Job, action: Action, number: Int) -> (Text, Text) {
  match action {
    :approve => decide(edit kept, Choice { approve: [number] })
    :decline => decide(edit kept, Choice { decline: [number] })
    :stop => decide(edit kept, Choice { stop: [number] })
    :do_step => {
      kept.do_step(number)
      ("/steps/{number}/done", "")
    }
    :close_step => {
      kept.close_step(number)
      ("/steps/{number}/closed", "")
    }
    :order_part => {
      kept.order_part(number)
      ("/repairs/{number}/part-ordered", "")
    }
    :fit_part => {
      kept.fit_part(number)
      ("/repairs/{number}/part-fitted", "")
    }
    :receive_part => {
      kept.receive_part(number)
      ("/repairs/{number}/part-arrived", "")
    }
    :finish => {
      kept.finish_repair(number)
      ("/repairs/{number}/finished", "")
    }
    :withdraw => {
      kept.withdraw_repair(number, is_manager: true)
      ("/repairs/{number}/withdrawn", "")
    }
  }
}

fn decide(edit kept: job.Job, choice: Choice) -> (Text, Text) {
  quote = kept.quote(choice)
  total = pricing.total(quote.steps, quote.repairs)
  kept.decide(choice, total)

  lists = json.object().put("approve", choice.approve).put("decline", choice.decline)
  ("/decisions", lists.put("stop", choice.stop).put("total_cents", total).finish())
}

fn expect_rows(kept: job.Job) {
  with db.Pool = db.new_pool(), db.Db = test_db.of_scene() {
    expect db.all<Step>("select * from step order by number") == kept.steps
    expect db.all<Repair>("select * from repair order by number") == kept.repairs
    expect db.one<job.Money>("select * from job") == some(kept.money)
  }
}

// A repair has a price just if the customer could approve it, along with all that it still needs.
fn expect_prices_for_approvals(reply: Reply, kept: job.Job) {
  for at, repair in kept.repairs {
    needed = repair.depends_on.filter(number => kept.repairs[number - 1].status != :finished)
    choice = Choice { approve: needed + [repair.number] }
    is_quoted = (kept.quote(choice).repairs[at] != repair) catch _ { false }

    expect (reply.json_at("repairs.{at}.adds_cents") != "null") == is_quoted
  }
}

test "a job that's saved and loaded at each change stays equal to one in memory" (seed: u8) {
  set_time_limit(5m)
  with_server(() => {
    shop = full_estimate()
    var kept = job.Job(), rng = random.new(seed)
    for step in full_steps { kept.add_step(json.decode<NewStep>(step)) }
    for repair in with_full_steps(all_out_of_stock) {
      kept.add_repair(json.decode<NewRepair>(json.encode(repair)))
    }

    // The database checks the board at each change, so these try its rule on prerequisites too.
    for repair in [
      `{"title": "Heat pipe", "steps": [1], "depends_on": [3]}`,
      `{"title": "Paste", "steps": [1], "depends_on": [1, 4], "part": {"name": "P", "cents": 900, "return_fee_cents": 200}}`,
    ] {
      expect shop.bench("/repairs", repair).status() == 201
      kept.add_repair(json.decode<NewRepair>(repair))
    }

    for turn in 0..400 {
      action = Action.all[rng.below(Action.all.size)]

      // Early ones would leave nothing to do.
      if (action == :withdraw and turn < 320) or (action == :stop and turn < 200) { continue }

      was = copy kept
      (path, body) = act(edit kept, action, rng.below(5) + 1) catch _ { continue }
      if kept == was { continue }

      reply = if path == "/decisions" {
        shop.decide(body)
      } else {
        admin().post(shop.path + path, "")
      }

      expect reply.json_at("bill") == json.encode(view.bill(kept.steps, kept.repairs))
      expect_prices_for_approvals(reply, kept)
      expect_rows(kept)

      // Whatever state the job is in, a correction leaves it so.
      if turn % 3 == 0 {
        corrected = shop.counter.put(shop.path, intake(shop.customer.id, "laptop {turn}"))
        expect corrected.text_at("device") == "laptop {turn}"
        expect_rows(kept)
      }
    }
  })
}

// ## Writes that go around the server

test "the database itself refuses totals that are out of order or off the record" {
  with_server(() => {
    _ = invoiced_shop()
    _ = full_estimate()
    expect not is_refused("update job set device = 'Another' where id = 1")
    expect is_refused("update job set invoiced_cents = 1 where id = 2")
    expect is_refused("update job set invoiced_cents = 1 where id = 1")
    expect is_refused("update job set ceiling_cents = 1 where id = 1")
    expect is_refused("update job set approved_cents = 99999 where id = 1")
    expect is_refused("update job set paid_cents = 1 where id = 1")
    expect is_refused("update decision set decline = approve")
  })
}

test "the database itself refuses a write that leaves a job on the wrong lists" {
  with_server(() => {
    shop = shelved_shop()
    expect is_refused("update job set awaiting = array['work']")
    expect is_refused("update job set awaiting = array[]::text[]")
    expect is_refused("update repair set is_part_missing = false")
    expect is_refused("update repair set status = 'proposed' where number = 1")
    expect is_refused("update step set stage = 'due' where number = 2")
    expect not is_refused("update repair set is_part_missing = true")
    expect shop.lists() == "parts"
  })
}

test "the database itself refuses to list work that waits for a prerequisite's part" {
  with_server(() => {
    shop = short_estimate([battery, board.out_of_stock(), fan.needing(2)])
    expect shop.decide(`{"approve": [2, 3], "decline": [1], "total_cents": 36500}`).status() == 200
    expect is_refused("update job set awaiting = array['parts', 'work']")
  })
}

test "the database itself refuses to move a job that has a decision or an invoice" {
  is_invoiced = each(false, true)
  with_server(() => {
    (ann, bob) = ann_and_bob()
    expect not is_refused("update job set customer_id = {bob.customer.id}")
    if is_invoiced {
      bob.work("repairs/1/withdrawn")
      expect bob.invoice().status() == 201
    } else {
      expect bob.decide(approve_battery).status() == 200
    }

    expect is_refused("update job set customer_id = {ann.customer.id}")
  })
}

test "the database itself refuses two payments on a job under one key" {
  with_server(() => {
    shop = invoiced_shop()
    for key in ["a", "b"] { expect shop.pay(1, key).status() == 201 }
    expect not is_refused("update payment set key_hash = sha256('c') where id = 1")
    expect is_refused("update payment set key_hash = sha256('c') where id = 2")
  })
}

test "the database itself refuses to count a voided payment, or to leave out one that isn't" {
  with_server(() => {
    shop = invoiced_shop()
    for key in ["a", "b"] { expect shop.pay(1, key).status() == 201 }
    expect shop.void(admin(), 1).status() == 200
    expect is_refused("update payment set is_voided = false")
    expect is_refused("update payment set is_voided = true")
    expect is_refused("update job set paid_cents = 2")
  })
}

// Each of these breaks a different rule of a job that's ready for its invoice.
type Tampering =
  | dearer_steps
  | unbilled_step
  | wrong_stage
  | nameless_part
  | fee_over_price
  | missing_part
  | fitted_but_missing
  | declined_sharer
  | lost_prerequisite

fn tamper(how: Tampering) {
  expect not match how {
    :dearer_steps => is_refused("update step set cents = cents + 1")
    :unbilled_step => is_refused("update step set billed_for = default, is_covered = false")
    :wrong_stage => is_refused("update step set stage = 'done' where kind = 'finishing'")
    :nameless_part => is_refused("update repair set part = null")
    :fee_over_price => is_refused("update repair set return_fee_cents = part_cents + 1")
    :missing_part => is_refused("update repair set is_part_missing = true")
    :fitted_but_missing => is_refused("update repair set is_part_fitted = true")
    :declined_sharer => is_refused("update step set used_by = array[1, 2] where number = 1")
    :lost_prerequisite =>
      is_refused("update repair set depends_on = array[number - 1] where number > 1")
  }
}

test "a job whose rows were tampered with is never billed" {
  how = each(Tampering.all)
  with_server(() => {
    shop = shop_with_battery_finished(battery_only)
    shop.work("steps/1/closed steps/5/done")
    tamper(how)
    expect shop.invoice().status() == 500
  })
}

test "a job whose rows hide that it was decided on isn't moved" {
  with_server(() => {
    (ann, bob) = ann_and_bob()
    expect not is_refused("""
      with declined as (update repair set status = 'declined')
      update job set awaiting = array['invoice']
      """)
    expect ann.correct(bob.customer).status() == 500
  })
}
