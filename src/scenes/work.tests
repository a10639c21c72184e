// Recording steps, and finishing repairs.
import ../main { with_server }
import ./shop { full_estimate }

with shop

test "work is recorded only for an approved repair, and in a possible order" {
  with_server(() => {
    shop = full_estimate()
    expect shop.bench("/steps/1/done").text_at("code") == "not_approved"
    _ = shop.decide(`{"approve": [1], "total_cents": 14500}`)
    expect shop.bench("/steps/3/done").text_at("code") == "not_approved"
    expect shop.bench("/repairs/2/finished").text_at("code") == "not_approved"
    expect shop.bench("/steps/5/done").text_at("code") == "not_due"
    expect shop.bench("/steps/1/closed").text_at("code") == "not_open"
    expect shop.bench("/steps/6/done").status() == 404
      and shop.bench("/repairs/0/finished").status() == 404

    shop.work("steps/1/done")
    expect shop.bench("/repairs/1/finished").text_at("code") == "part_missing"
    expect shop.counter.post("{shop.path}/repairs/1/part-arrived", "").status() == 200
    expect shop.bench("/repairs/1/finished").text_at("code") == "step_missing"

    shop.work("steps/2/done repairs/1/finished")
    expect shop.job().text_at("steps.4.stage") == "due"
    expect shop.bench("/repairs/1/finished").text_at("code") == "repair_closed"
    expect shop.job().int_at("bill.total_cents") == 14_500
  })
}

test "an approved repair waits for one that it depends on" {
  with_server(() => {
    shop = full_estimate()
    _ = shop.bench("/repairs", `{"title": "Heat pipe", "steps": [1], "depends_on": [3]}`)
    expect shop.decide(`{"approve": [4], "total_cents": 4000}`).status() == 200
    expect shop.bench("/steps/1/done").text_at("code") == "not_approved"

    _ = shop.decide(`{"approve": [3], "total_cents": 9500}`)
    shop.work("steps/1/done")
    expect shop.bench("/repairs/4/finished").text_at("code") == "prerequisite_unfinished"
    shop.work("steps/4/done repairs/3/part-arrived repairs/3/finished repairs/4/finished")
  })
}
