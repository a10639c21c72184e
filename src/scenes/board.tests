// The counter's lists of what each job awaits.
import ../main { with_server }
import ./prices { all_out_of_stock, battery, battery_only, board, fan, full_steps, with_full_steps }
import ./shop { intake, is_refused, open_shop, short_estimate }

with shop

test "the board follows a job from intake to payment" {
  with_server(() => {
    shop = open_shop()
    expect shop.lists() == "estimate"
    shop.write_estimate(full_steps, with_full_steps(all_out_of_stock))
    expect shop.lists() == "consent"
    _ = shop.decide(`{"approve": [1], "total_cents": 14500}`)
    expect shop.lists() == "consent parts"
    _ = shop.decide(battery_only)
    shop.work("repairs/1/part-arrived")
    expect shop.lists() == "work"

    // A supplement that can't be approved doesn't wait for consent, but another does.
    _ = shop.bench("/repairs", `{"title": "Heat pipe", "steps": [1], "depends_on": [3]}`)
    expect shop.lists() == "work"
    _ = shop.bench("/repairs", `{"title": "Hinge", "steps": [1]}`)
    expect shop.lists() == "consent work"

    shop.work("repairs/5/withdrawn steps/1/done steps/2/done repairs/1/finished steps/5/done")
    expect shop.lists() == "work"
    shop.work("steps/1/closed")
    expect shop.lists() == "invoice"
    _ = shop.invoice()
    _ = shop.pay(14_499, "a")
    expect shop.lists() == "payment"
    _ = shop.pay(1, "b")
    expect shop.lists() == "" and shop.job().json_at("awaiting") == "[]"
  })
}

test "a repair isn't work while its prerequisite's part is on order" {
  does_board_arrive = each(false, true)
  with_server(() => {
    shop = short_estimate([battery, board.out_of_stock(), fan.needing(2)])
    job = shop.decide(`{"approve": [2, 3], "decline": [1], "total_cents": 36500}`)
    expect job.json_at("awaiting") == `["parts"]` and shop.lists() == "parts"
    shop.work("steps/1/done")
    expect shop.lists() == "parts"

    if does_board_arrive {
      expect shop.bench("/repairs/2/part-arrived").json_at("awaiting") == `["work"]`
      expect shop.lists() == "work"
    } else {
      expect shop.decide(`{"approve": [1], "total_cents": 44500}`).json_at("awaiting")
        == `["parts","work"]`
      expect shop.lists() == "parts work"
    }
  })
}

test "a job awaits a part only once its order can be recorded" {
  with_server(() => {
    shop = short_estimate([battery, board, fan.needing(2).out_of_stock(return_fee_cents: 500)])
    job = shop.decide(`{"approve": [3], "decline": [1], "total_cents": 6500}`)
    expect job.json_at("awaiting") == `["consent"]` and shop.lists() == "consent"
    expect is_refused("update job set awaiting = array['consent', 'parts']")

    cleared = shop.decide(`{"approve": [2], "total_cents": 36500}`)
    expect cleared.json_at("awaiting") == `["parts","work"]` and shop.lists() == "parts work"
    shop.work("repairs/3/part-ordered")
  })
}

test "a customer's list has only their own jobs" {
  with_server(() => {
    (shop, other) = (open_shop(), open_shop("bo"))
    expect shop.counter.get("/jobs").int_at("items.size") == 2
    expect shop.counter.get("/jobs?customer_id={other.customer.id}").text_at("items.0.device")
      == "bo's laptop"
    expect shop.customer.client.get("/jobs").int_at("items.size") == 1
    expect shop.customer.client.get("/jobs?customer_id={other.customer.id}").int_at("items.size")
      == 0
  })
}

test "a list comes in pages, with the oldest job first" {
  with_server(() => {
    shop = open_shop()
    for _ in 0..2 {
      expect shop.counter.post("/jobs", intake(shop.customer.id)).status() == 201
    }

    first = shop.customer.client.get("/jobs?limit=2")
    expect first.int_at("items.size") == 2
    expect first.int_at("items.0.id") == 1 and first.int_at("items.1.id") == 2

    last = shop.customer.client.get("/jobs?limit=2&after={first.text_at("next")}")
    expect last.int_at("items.size") == 1 and last.int_at("items.0.id") == 3
    expect not last.body.contains(`"next"`)
  })
}
