#!/usr/bin/env python3
"""Takes the largest job that the limits allow from intake to payment, on two copies of the built
server that share a database. Then it stops every repair of another, withdraws every finished
repair of a third, and races moves with decisions."""
import concurrent.futures
import contextlib
import json
import os
import subprocess
import time
import urllib.error
import urllib.request

ADMIN = "the-admin-token-for-this-script"
PORTS = [int(os.environ["PORT"]), int(os.environ["PORT"]) + 1]
STEPS, REPAIRS, STEPS_PER_REPAIR, PRICE = 200, 100, 30, 100_000_000
FEE = PRICE - 1
slowest = (0, "")


def call(path, body=None, token=ADMIN, copy=0, key=None, method=None):
    """Sends a GET, or by default a POST if there's a body. Returns the status and the reply."""
    global slowest
    headers = {"authorization": f"Bearer {token}", "content-type": "application/json"}
    if key:
        headers["idempotency-key"] = key
    data = None if body is None else json.dumps(body).encode()
    request = urllib.request.Request(f"http://127.0.0.1:{PORTS[copy]}{path}", data, headers, method=method)
    began = time.monotonic()
    try:
        reply = urllib.request.urlopen(request, timeout=60)
    except urllib.error.HTTPError as refusal:
        reply = refusal
    text = reply.read()
    slowest = max(slowest, (time.monotonic() - began, path[:40]))
    return reply.status, json.loads(text) if text.startswith(b"{") else None


def ok(*arguments, **options):
    status, reply = call(*arguments, **options)
    assert status in (200, 201), (arguments[0], status, reply)
    return reply


@contextlib.contextmanager
def server(copy):
    settings = dict(os.environ, PORT=str(PORTS[copy]), ADMIN_TOKEN=ADMIN)
    process = subprocess.Popen([os.environ["PROGRAM"]], env=settings)
    try:
        for _ in range(300):
            with contextlib.suppress(urllib.error.URLError):
                if call("/healthz", copy=copy)[0] == 200:
                    break
            time.sleep(0.1)
        yield
    finally:
        process.terminate()
        process.wait()


def longest(size, prefix=""):
    return str(prefix).ljust(size, "\N{PERSONAL COMPUTER}")


def steps_of(repair):
    return [(2 * repair + offset) % STEPS + 1 for offset in range(STEPS_PER_REPAIR)]


def open_job(customer, is_in_stock):
    intake = {"customer_id": customer["id"], "device": longest(200), "complaint": longest(2000)}
    job = f"/jobs/{ok('/jobs', intake)['id']}"
    for step in range(1, STEPS + 1):
        ok(f"{job}/steps", {"name": longest(200, step), "kind": "access", "cents": PRICE})
    for repair in range(1, REPAIRS + 1):
        line = {
            "title": longest(200),
            "finding": longest(2000),
            "steps": steps_of(repair),
            "depends_on": list(range(1, repair)),
            "part": {"name": longest(200), "cents": PRICE, "return_fee_cents": FEE, "is_in_stock": is_in_stock},
        }
        ok(f"{job}/repairs", line)
    assert call(f"{job}/repairs", line)[1]["code"] == "job_full"
    assert call(f"{job}/steps", {"name": "More", "kind": "once", "cents": 1})[1]["code"] == "job_full"
    return job


def correct(job, customer, copy=0):
    intake = {"customer_id": customer["id"], "device": longest(200, "X"), "complaint": longest(2000, "X")}
    return intake, *call(job, intake, copy=copy, method="PUT")


def move(job, earlier, later):
    before = ok(job, token=earlier["token"], copy=1)
    began = time.monotonic()
    intake, status, moved = correct(job, later)
    print(f"moving the largest job took {time.monotonic() - began:.3f} s")
    assert status == 200 and moved == before | intake == ok(job, token=later["token"], copy=1)
    assert call(job, token=earlier["token"], copy=1)[0] == 404


def race_moves_with_decisions(ann, bob):
    with concurrent.futures.ThreadPoolExecutor(2) as callers:
        for _ in range(50):
            job = f"/jobs/{ok('/jobs', {'customer_id': ann['id'], 'device': 'X1', 'complaint': 'Hot'})['id']}"
            moved = callers.submit(correct, job, bob)
            decided = callers.submit(call, f"{job}/decisions", {"total_cents": 0}, ann["token"], 1)
            statuses, after = (moved.result()[1], decided.result()[0]), ok(job)
            outcome = (*statuses, after["customer_id"], after["approved_cents"])
            assert outcome in [(200, 404, bob["id"], None), (409, 200, ann["id"], 0)], outcome


def stop_every_repair(ann):
    job, repairs = open_job(ann, is_in_stock=False), list(range(1, REPAIRS + 1))
    ok(f"{job}/decisions", {"approve": repairs, "total_cents": (STEPS + REPAIRS) * PRICE}, ann["token"])
    for repair in repairs:
        ok(f"{job}/repairs/{repair}/part-ordered", {})
    assert call(f"{job}/quote?decline={REPAIRS}")[1]["code"] == "work_started"

    fitted = repairs[::2]
    for repair in fitted:
        ok(f"{job}/repairs/{repair}/part-arrived", {})
        ok(f"{job}/repairs/{repair}/part-fitted", {})
    for step in range(1, STEPS + 1):
        ok(f"{job}/steps/{step}/done", {})

    total = (STEPS + len(fitted)) * PRICE + (REPAIRS - len(fitted)) * FEE
    assert ok(f"{job}/quote?" + "&".join(f"stop={n}" for n in repairs))["total_cents"] == total
    stopped = ok(f"{job}/decisions", {"stop": repairs, "total_cents": total}, ann["token"], copy=1)
    assert [line["is_return_fee"] for line in stopped["bill"]["parts"]] == [n not in fitted for n in repairs]
    assert ok(job)["bill"] == stopped["bill"]


def withdraw_every_finished_repair(ann):
    job, repairs = open_job(ann, is_in_stock=True), list(range(1, REPAIRS + 1))
    ok(f"{job}/decisions", {"approve": repairs, "total_cents": (STEPS + REPAIRS) * PRICE}, ann["token"])
    for step in range(1, STEPS + 1):
        ok(f"{job}/steps/{step}/done", {})
    for repair in repairs:
        ok(f"{job}/repairs/{repair}/finished", {})

    assert call(f"{job}/repairs/1/withdrawn", {})[1]["code"] == "prerequisite_declined"
    for repair in reversed(repairs):
        steps_left = {step for earlier in range(1, repair) for step in steps_of(earlier)}
        bill = ok(f"{job}/repairs/{repair}/withdrawn", {}, copy=repair % 2)["bill"]
        assert bill["total_cents"] == (len(steps_left) + repair - 1) * PRICE


def main():
    ann = ok("/accounts", {"name": longest(100), "role": "customer"})
    bob = ok("/accounts", {"name": longest(100), "role": "customer"})
    job = open_job(bob, is_in_stock=True)
    move(job, bob, ann)

    total, repairs = (STEPS + REPAIRS) * PRICE, list(range(1, REPAIRS + 1))
    assert ok(job, copy=1)["estimate_cents"] == total
    assert ok(f"{job}/quote?" + "&".join(f"approve={n}" for n in repairs))["total_cents"] == total
    ok(f"{job}/decisions", {"approve": repairs, "total_cents": total}, ann["token"])

    def record_every_step(event):
        for step in range(1, STEPS + 1):
            ok(f"{job}/steps/{step}/{event}", {})

    # It's shelved, and the other copy won't let Ann walk away from that work.
    record_every_step("done")
    record_every_step("closed")
    assert call(f"{job}/quote?" + "&".join(f"decline={n}" for n in repairs))[1]["code"] == "work_started"
    walk_away = {"decline": repairs, "total_cents": 0}
    assert call(f"{job}/decisions", walk_away, ann["token"], copy=1)[1]["code"] == "work_started"

    record_every_step("done")
    for repair in repairs:
        ok(f"{job}/repairs/{repair}/finished", {})
    record_every_step("closed")

    # With no repair waiting, a decision rewrites every step's row.
    ok(f"{job}/decisions", {"total_cents": total, "ceiling_cents": total}, ann["token"])
    assert ok(f"{job}/invoice", {})["invoice"]["total_cents"] == total
    assert len(ok("/jobs?awaiting=payment")["items"]) == 1

    # Eight clerks on two servers send the same payment, under a very long key.
    clerks = [ok("/accounts", {"name": "Clerk", "role": "counter"})["token"] for _ in range(8)]
    key = os.urandom(15_000).hex()

    def pay_again(till):
        status, reply = call(f"{job}/payments", {"cents": 3}, clerks[till], till % 2, key)
        return status, reply.get("code")

    with concurrent.futures.ThreadPoolExecutor(8) as tills:
        assert sorted(tills.map(pay_again, range(8))) == [(201, None)] + [(409, "payment_exists")] * 7

    # Eight tills on two servers each try to take a third of the rest.
    def pay(till):
        return call(f"{job}/payments", {"cents": total // 3 - 1}, copy=till % 2, key=f"till-{till}")[0]

    with concurrent.futures.ThreadPoolExecutor(8) as tills:
        assert sorted(tills.map(pay, range(8))) == [201] * 3 + [409] * 5
    assert ok(job)["awaiting"] == []

    # Eight tills on two servers void the first payment.
    voided = f"{job}/payments/{ok(f'{job}/payments')['items'][0]['id']}/voided"
    with concurrent.futures.ThreadPoolExecutor(8) as tills:
        assert sorted(tills.map(lambda till: call(voided, {}, copy=till % 2)[0], range(8))) == [200] + [409] * 7
    assert ok(job)["invoice"]["due_cents"] == 3

    stop_every_repair(ann)
    withdraw_every_finished_repair(ann)
    race_moves_with_decisions(ann, bob)
    print(f"the slowest request was {slowest[1]}, at {slowest[0]:.2f} s")


with server(0), server(1):
    main()
