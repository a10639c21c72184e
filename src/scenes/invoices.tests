// Issuing the invoice.
import server/scenarios { Reply }
import ../main { with_server }
import ./prices { battery, board }
import ./shop { Shop, expect_conflict, invoiced_shop, shop_with_battery_finished, short_estimate }

with shop

test "a job is invoiced once nothing is left hanging, for just what was finished" {
  with_server(() => {
    shop = shop_with_battery_finished(`{"approve": [1, 3], "total_cents": 19000}`)
    expect shop.invoice().text_at("code") == "awaiting_consent"
    _ = shop.decide(`{"decline": [2], "total_cents": 19000}`)
    expect shop.invoice().text_at("error") == "repair 3 isn't finished"
    shop.work("repairs/3/withdrawn")
    expect shop.invoice().text_at("error") == "step 1 is still open"
    shop.work("steps/1/closed")
    expect shop.invoice().text_at("error") == "step 5 is still due"
    shop.work("steps/5/done")

    expect shop.bench("/invoice").status() == 403
    job = shop.invoice()
    expect job.int_at("invoice.total_cents") == 14_500 and job.int_at("approved_cents") == 19_000
    expect job.int_at("bill.total_cents") == 14_500 and job.int_at("bill.parts.size") == 1
  })
}

fn Shop.invoice_without_estimate(self) -> Reply {
  @counter.post("{@path}/invoice?without_estimate=true", "")
}

test "a job that awaits its estimate is invoiced only if the counter says that there won't be one" {
  with_server(() => {
    shop = short_estimate([])
    for query in ["", "?without_estimate=false"] {
      expect_conflict(shop.counter.post("{shop.path}/invoice{query}", ""), "awaiting_estimate")
    }

    expect shop.job().json_at("awaiting") == `["estimate"]` and shop.lists() == "estimate"

    job = shop.invoice_without_estimate()
    expect job.status() == 201 and job.int_at("invoice.total_cents") == 0
    expect job.json_at("awaiting") == "[]" and shop.lists() == ""
    for reply in [shop.invoice(), shop.invoice_without_estimate()] {
      expect_conflict(reply, "invoiced")
    }
  })
}

test "a waiver that's neither true nor false is refused" {
  with_server(() => {
    shop = short_estimate([])
    expect shop.counter.post("{shop.path}/invoice?without_estimate=maybe", "").status() == 400
    expect shop.job().json_at("awaiting") == `["estimate"]`
  })
}

test "a job that has an estimate is invoiced the same with or without that word" {
  is_said = each(false, true)
  with_server(() => {
    shop = short_estimate([battery, board])
    expect_conflict(shop.invoice_without_estimate(), "awaiting_consent")
    shop.work("repairs/1/withdrawn repairs/2/withdrawn")
    job = if is_said { shop.invoice_without_estimate() } else { shop.invoice() }
    expect job.status() == 201 and job.int_at("invoice.total_cents") == 0
  })
}

test "an invoiced job takes no more work or decisions" {
  with_server(() => {
    shop = invoiced_shop()
    for reply in [
      shop.invoice(),
      shop.decide(`{"approve": [2], "total_cents": 46000}`),
      shop.list(battery),
      shop.bench("/steps/1/done"),
    ] {
      expect reply.text_at("code") == "invoiced"
    }
  })
}
