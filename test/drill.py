#!/usr/bin/env python3
"""Runs a whole drill on the real clock, and checks that its result is really on the disk."""
import time

from support.service import call, from_now, hire, poll, report, start

service = start()
try:
    ann = hire()
    call(ann, "PUT", "/components/db", {"servers": 2, "spare": 1})
    call(ann, "PUT", "/tasks/renew", {"components": ["db"], "time_zone": "UTC", "protected_dates": []})
    call(ann, "PUT", "/components/db/approvals/slow", {"seconds": 30, "until": from_now(3600)})
    a, b = (call(ann, "PUT", f"/components/db/agents/{server}")["key"] for server in "ab")

    drill = None
    for _ in range(30):
        report(a, drill=drill and drill["id"])
        report(b, ["renew"])
        drill = poll(a)
        assert poll(b) is None
        time.sleep(2)
        if call(ann, "GET", "/history")["drills"]:
            break

    service.kill()
    service.wait()
    service = start()
    [past] = call(ann, "GET", "/history")["drills"]
    assert past["ending"] == "completed", past
    results = call(ann, "GET", "/map")["tasks"][0]["results"]
    assert [result["status"] for result in results] == ["proven", "untested"], results

    service.terminate()
    assert service.wait(30) == 0
finally:
    service.kill()
