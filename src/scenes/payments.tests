// Taking payments, each just once, and voiding them.
import random
import tasks
import server/scenarios { TestClient, kill, move_clock, start }
import ../main { with_server }
import ./shop {
  Shop, add_person, admin, expect_conflict, full_estimate, invoiced_shop, open_shop, paid_shop,
}

with shop

// ## Taking

test "an invoice is paid in parts, and never overpaid" {
  with_server(() => {
    expect full_estimate().pay(1, "early").text_at("code") == "not_invoiced"

    shop = invoiced_shop()
    keyless = shop.counter.post("{shop.path}/payments", `{"cents": 1}`)
    expect keyless.status() == 400 and keyless.text_at("code") == "key_required"
    expect shop.pay(0, "a").status() == 400
    expect shop.pay(2000, "b").int_at("invoice.due_cents") == 10_000
    expect shop.pay(10_001, "c").text_at("code") == "overpayment"
    expect shop.pay(10_000, "d").int_at("invoice.due_cents") == 0
    expect shop.customer.client.get("{shop.path}/payments").int_at("items.1.cents") == 10_000
  })
}

test "when two tills take the balance at once, only one gets it" {
  with_server(() => {
    shop = invoiced_shop()
    tills = [copy shop, Shop { ..copy shop, counter: add_person("cy", :counter).client }]
    statuses = tasks.map_index(2, till => tills[till].pay(12_000, "till {till}").status())
    expect statuses.sorted() == [201, 409]
  })
}

test "a retry doesn't pay twice, even if a reply is lost" {
  with_server(() => {
    shop = invoiced_shop()
    _ = simulate(only: [:lost_reply], () => shop.pay(5000, "k"))
    expect shop.pay(5000, "k").status() == 201
    expect shop.job().int_at("invoice.paid_cents") == 5000
  })
}

fn Shop.with_clerk(self, clerk: TestClient) -> Shop { Shop { ..copy self, counter: clerk } }

fn Shop.with_new_clerk(self, name: Str) -> Shop { @with_clerk(add_person(name, :counter).client) }

fn Shop.payment_count(self) -> Int { @counter.get("{@path}/payments").int_at("items.size") }

test "a payment that another clerk sends again isn't taken twice" {
  with_server(() => {
    a = invoiced_shop()
    b = a.with_new_clerk("cy")
    first = a.pay(4000, "till-7")
    expect first.status() == 201 and a.pay(4000, "till-7").body == first.body
    expect a.pay(9000, "till-7").text_at("code") == "key_reused"

    for cents in [4000, 9000] { expect_conflict(b.pay(cents, "till-7"), "payment_exists") }
    expect a.payment_count() == 1 and a.job().int_at("invoice.due_cents") == 8000

    // A refusal uses up no key, and nor does a payment on another job.
    expect b.pay(9000, "till-8").text_at("code") == "overpayment"
    expect a.pay(8000, "till-8").status() == 201
    expect invoiced_shop().with_clerk(b.counter).pay(4000, "till-7").status() == 201
  })
}

test "when four clerks send one payment at once, it's recorded once, and a restart remembers it" {
  set_time_limit(5m)
  with_server(() => {
    shop = invoiced_shop()
    tills = List.filled_by(5, at => shop.with_new_clerk("clerk {at}"))
    replies = simulate(only: [], () => tasks.map_index(4, at => tills[at].pay(1000, "k")))
    expect replies.count(reply => reply.status() == 201) == 1
    for reply in replies {
      if reply.status() != 201 { expect_conflict(reply, "payment_exists") }
    }

    kill()
    start([])
    expect_conflict(tills[4].pay(1000, "k"), "payment_exists")
    expect shop.payment_count() == 1 and shop.job().int_at("invoice.paid_cents") == 1000
  })
}

// For a day, a clerk's key stands for the request that it paid with, and its reply.
data KeptReply { shop: Int, cents: Int, body: Text }

data Taken { id: Int, cents: Int, is_voided: Bool = false }

fn counted(payments: Map<Int, Taken>) -> Int {
  payments.values().sum(taken => if taken.is_voided { 0 } else { taken.cents })
}

test "whoever sends it and however much later, a key records one payment, which counts until it's voided" (
  seed: u8,
) {
  set_time_limit(5m)
  with_server(() => {
    var rng = random.new(seed)
    shops = List.filled_by(2, _ => invoiced_shop())
    clerks = [shops[0].counter, shops[1].counter, admin()]

    // The last two are too long for an index, and differ only at their ends.
    long = List.filled_by(1000, _ => "{rng.below(100_000_000)}").join("")
    keys: List<Text> = ["k", "K", "k 2", "{long}a", "{long}b"]

    var paid = List.filled_by(2, _ => Map<Int, Taken>()), kept = Map<(Int, Int), KeptReply>()
    for _ in 0..40 {
      if rng.below(10) == 0 {
        kill()
        move_clock(25h * (1 + rng.below(400)))
        start([])
        kept = Map()
      }

      (at, clerk, key) = (rng.below(2), rng.below(clerks.size), rng.below(keys.size))
      cents = [1200, 7200][rng.below(2)]
      reply = shops[at].with_clerk(clerks[clerk]).pay(cents, keys[key])
      if kept.get((clerk, key)) is some(first) {
        if first.shop == at and first.cents == cents {
          expect reply.status() == 201 and reply.body == first.body
        } else {
          expect_conflict(reply, "key_reused")
        }
      } else if paid[at].has(key) {
        expect_conflict(reply, "payment_exists")
      } else if counted(paid[at]) + cents > 12_000 {
        expect_conflict(reply, "overpayment")
      } else {
        expect reply.status() == 201
        paid[at][key] = Taken { id: paid[0].size + paid[1].size + 1, cents }
        kept[(clerk, key)] = KeptReply { shop: at, cents, body: reply.body }
      }

      // The payment may be this job's, the other's or nobody's.
      if rng.below(3) == 0 {
        id = rng.below(paid[0].size + paid[1].size + 1) + 1
        voided = shops[at].void(admin(), id)
        match paid[at].keys().first_where(each => paid[at][each].id == id) {
          none => expect voided.status() == 404
          some(its_key) if paid[at][its_key].is_voided =>
            expect_conflict(voided, "already_recorded")
          some(its_key) => {
            expect voided.status() == 200
            paid[at][its_key].is_voided = true
          }
        }
      }

      job = shops[at].job()
      expect job.int_at("invoice.total_cents") == 12_000
      expect job.int_at("invoice.paid_cents") == counted(paid[at])
      expect job.json_at("awaiting")
        == if counted(paid[at]) < 12_000 { `["payment"]` } else { "[]" }
    }

    for at, shop in shops {
      record = shop.counter.get("{shop.path}/payments")
      expect record.int_at("items.size") == paid[at].size
      for line, taken in paid[at].values() {
        expect record.int_at("items.{line}.cents") == taken.cents
        expect record.json_at("items.{line}.is_voided") == "{taken.is_voided}"
      }
    }
  })
}

// ## Voiding

test "only a manager voids a payment, and only under its own job" {
  with_server(() => {
    (shop, other) = (paid_shop(), open_shop("bo"))
    for client in [shop.counter, shop.technician, shop.customer.client] {
      expect shop.void(client, 1).status() == 403
    }

    expect other.void(admin(), 1).status() == 404 and shop.void(admin(), 2).status() == 404
    expect shop.job().int_at("invoice.paid_cents") == 12_000
  })
}

test "when four managers void a payment at once, it's voided once, and its key stays used" {
  set_time_limit(5m)
  with_server(() => {
    a = paid_shop()
    managers = List.filled_by(4, at => add_person("manager {at}", :manager).client)
    replies = simulate(only: [], () => tasks.map_index(4, at => a.void(managers[at], 1)))
    expect replies.count(reply => reply.status() == 200) == 1
    for reply in replies {
      if reply.status() == 200 {
        expect reply.body == a.job().body
      } else {
        expect_conflict(reply, "already_recorded")
      }
    }

    unpaid = `{"total_cents":12000,"paid_cents":0,"due_cents":12000}`
    expect a.job().json_at("invoice") == unpaid and a.lists() == "payment"
    expect a.pay(12_000, "till-7").status() == 201 and a.job().json_at("invoice") == unpaid

    b = a.with_new_clerk("cy")
    expect_conflict(b.pay(1200, "till-7"), "payment_exists")
    paid = b.pay(1200, "till-8")
    expect paid.status() == 201 and paid.int_at("invoice.due_cents") == 10_800

    record = a.customer.client.get("{a.path}/payments")
    expect record.int_at("items.size") == 2
    expect record.int_at("items.0.cents") == 12_000
      and record.json_at("items.0.is_voided") == "true"
    expect record.int_at("items.1.cents") == 1200 and record.json_at("items.1.is_voided") == "false"
  })
}
