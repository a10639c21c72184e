#!/usr/bin/env python3
"""Moves a job on one copy of the built server, while its customer decides on another copy."""
from servers import at_once, call, ok, server


def race_move_with_decision(ann, bob):
    intake = {"customer_id": ann["id"], "device": "X1", "complaint": "Hot"}
    job = f"/jobs/{ok('/jobs', intake)['id']}"
    requests = [
        lambda: call(job, intake | {"customer_id": bob["id"], "device": "T480"}, method="PUT"),
        lambda: call(f"{job}/decisions", {"total_cents": 0}, ann["token"], copy=1),
    ]
    statuses = at_once(2, lambda turn: requests[turn]()[0])

    after = ok(job)
    outcome = (*statuses, after["customer_id"], after["approved_cents"])
    assert outcome in [(200, 404, bob["id"], None), (409, 200, ann["id"], 0)], outcome


with server(0), server(1):
    customers = [ok("/accounts", {"name": name, "role": "customer"}) for name in ["Ann", "Bob"]]
    for _ in range(50):
        race_move_with_decision(*customers)
