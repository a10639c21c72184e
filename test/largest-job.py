#!/usr/bin/env python3
"""Takes the largest job that the limits allow to each of its three ends: paid, stopped and withdrawn.
It runs on two copies of the built server that share a database."""
import os
import time

from servers import at_once, call, ok, report_slowest, server

STEPS, REPAIRS, STEPS_PER_REPAIR, PRICE = 200, 100, 30, 100_000_000
FEE = PRICE - 1
TOTAL = (STEPS + REPAIRS) * PRICE
EVERY_REPAIR = list(range(1, REPAIRS + 1))
TILLS = 8


def longest(size, prefix=""):
    return str(prefix).ljust(size, "\N{PERSONAL COMPUTER}")


def steps_of(repair):
    return [(2 * repair + offset) % STEPS + 1 for offset in range(STEPS_PER_REPAIR)]


def open_job(customer, is_in_stock):
    intake = {"customer_id": customer["id"], "device": longest(200), "complaint": longest(2000)}
    job = f"/jobs/{ok('/jobs', intake)['id']}"
    for step in range(1, STEPS + 1):
        ok(f"{job}/steps", {"name": longest(200, step), "kind": "access", "cents": PRICE})
    for repair in EVERY_REPAIR:
        line = {
            "title": longest(200),
            "finding": longest(2000),
            "steps": steps_of(repair),
            "depends_on": list(range(1, repair)),
            "part": {"name": longest(200), "cents": PRICE, "return_fee_cents": FEE, "is_in_stock": is_in_stock},
        }
        ok(f"{job}/repairs", line)
    assert call(f"{job}/repairs", line)[1]["code"] == "job_full"
    assert call(f"{job}/steps", {"name": "More", "kind": "once", "cents": 1})[1]["code"] == "job_full"
    return job


def quote_all(job, verb):
    return f"{job}/quote?" + "&".join(f"{verb}={repair}" for repair in EVERY_REPAIR)


def approve_all(job, customer):
    ok(f"{job}/decisions", {"approve": EVERY_REPAIR, "total_cents": TOTAL}, customer["token"])


def record_every_step(job, event):
    for step in range(1, STEPS + 1):
        ok(f"{job}/steps/{step}/{event}", {})


def record_every_repair(job, event):
    for repair in EVERY_REPAIR:
        ok(f"{job}/repairs/{repair}/{event}", {})


def move(job, earlier, later):
    before = ok(job, token=earlier["token"], copy=1)
    intake = {"customer_id": later["id"], "device": longest(200, "X"), "complaint": longest(2000, "X")}
    began = time.monotonic()
    status, moved = call(job, intake, method="PUT")
    print(f"moving the largest job took {time.monotonic() - began:.3f} s")
    assert status == 200 and moved == before | intake == ok(job, token=later["token"], copy=1)
    assert call(job, token=earlier["token"], copy=1)[0] == 404


def shelve_and_try_to_walk_away(job, customer):
    record_every_step(job, "done")
    record_every_step(job, "closed")
    assert call(quote_all(job, "decline"))[1]["code"] == "work_started"
    walk_away = {"decline": EVERY_REPAIR, "total_cents": 0}
    assert call(f"{job}/decisions", walk_away, customer["token"], copy=1)[1]["code"] == "work_started"


def finish_and_invoice(job, customer):
    record_every_step(job, "done")
    record_every_repair(job, "finished")
    record_every_step(job, "closed")

    # With no repair waiting, a decision rewrites every step's row.
    ok(f"{job}/decisions", {"total_cents": TOTAL, "ceiling_cents": TOTAL}, customer["token"])
    assert ok(f"{job}/invoice", {})["invoice"]["total_cents"] == TOTAL
    assert len(ok("/jobs?awaiting=payment")["items"]) == 1


def race_to_take_one_payment(job):
    """Each till's clerk sends the same 3 cents, under a very long key."""
    clerks = [ok("/accounts", {"name": "Clerk", "role": "counter"})["token"] for _ in range(TILLS)]
    key = os.urandom(15_000).hex()

    def pay(till):
        status, reply = call(f"{job}/payments", {"cents": 3}, clerks[till], till % 2, key)
        return status, reply.get("code")

    assert sorted(at_once(TILLS, pay)) == [(201, None)] + [(409, "payment_exists")] * (TILLS - 1)


def race_to_take_the_rest(job):
    """Each till tries to take a third of what's left."""

    def pay(till):
        return call(f"{job}/payments", {"cents": TOTAL // 3 - 1}, copy=till % 2, key=f"till-{till}")[0]

    assert sorted(at_once(TILLS, pay)) == [201] * 3 + [409] * (TILLS - 3)
    assert ok(job)["awaiting"] == []


def race_to_void_the_first_payment(job):
    voided = f"{job}/payments/{ok(f'{job}/payments')['items'][0]['id']}/voided"
    statuses = at_once(TILLS, lambda till: call(voided, {}, copy=till % 2)[0])
    assert sorted(statuses) == [200] + [409] * (TILLS - 1)
    assert ok(job)["invoice"]["due_cents"] == 3


def finish_and_pay_for_every_repair(ann, bob):
    job = open_job(bob, is_in_stock=True)
    move(job, bob, ann)
    assert ok(job, copy=1)["estimate_cents"] == TOTAL
    assert ok(quote_all(job, "approve"))["total_cents"] == TOTAL
    approve_all(job, ann)
    shelve_and_try_to_walk_away(job, ann)
    finish_and_invoice(job, ann)
    race_to_take_one_payment(job)
    race_to_take_the_rest(job)
    race_to_void_the_first_payment(job)


def stop_every_repair(ann):
    job = open_job(ann, is_in_stock=False)
    approve_all(job, ann)
    record_every_repair(job, "part-ordered")
    assert call(f"{job}/quote?decline={REPAIRS}")[1]["code"] == "work_started"

    fitted = EVERY_REPAIR[::2]
    for repair in fitted:
        ok(f"{job}/repairs/{repair}/part-arrived", {})
        ok(f"{job}/repairs/{repair}/part-fitted", {})
    record_every_step(job, "done")

    total = (STEPS + len(fitted)) * PRICE + (REPAIRS - len(fitted)) * FEE
    assert ok(quote_all(job, "stop"))["total_cents"] == total
    stopped = ok(f"{job}/decisions", {"stop": EVERY_REPAIR, "total_cents": total}, ann["token"], copy=1)
    assert [line["is_return_fee"] for line in stopped["bill"]["parts"]] == [n not in fitted for n in EVERY_REPAIR]
    assert ok(job)["bill"] == stopped["bill"]


def withdraw_every_finished_repair(ann):
    job = open_job(ann, is_in_stock=True)
    approve_all(job, ann)
    record_every_step(job, "done")
    record_every_repair(job, "finished")

    assert call(f"{job}/repairs/1/withdrawn", {})[1]["code"] == "prerequisite_declined"
    for repair in reversed(EVERY_REPAIR):
        steps_left = {step for earlier in range(1, repair) for step in steps_of(earlier)}
        bill = ok(f"{job}/repairs/{repair}/withdrawn", {}, copy=repair % 2)["bill"]
        assert bill["total_cents"] == (len(steps_left) + repair - 1) * PRICE


def main():
    ann, bob = (ok("/accounts", {"name": longest(100), "role": "customer"}) for _ in range(2))
    finish_and_pay_for_every_repair(ann, bob)
    stop_every_repair(ann)
    withdraw_every_finished_repair(ann)
    report_slowest()


with server(0), server(1):
    main()
