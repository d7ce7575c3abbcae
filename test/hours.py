#!/usr/bin/env python3
"""Gives 1,000 tasks on one component 20 windows each, and times its readiness and its polls."""
import time

from support.service import call, from_now, hire, poll, report, start

tasks = [f"task-{number}" for number in range(1000)]
zones = ["America/New_York", "Europe/London", "Asia/Kathmandu", "Australia/Lord_Howe"]
days = ["mon", "tue", "wed", "thu", "fri", "sat", "sun"]


def clock(minutes):
    return "%02d:%02d" % divmod(minutes % 1440, 60)


def set_hours(length):
    """A window opens every 72 minutes, at a time that differs from task to task."""
    for at, task in enumerate(tasks):
        opens = [at + 72 * number for number in range(20)]
        windows = [{"days": days, "from": clock(it), "to": clock(it + length)} for it in opens]
        call(ann, "PUT", f"/tasks/{task}/hours", {"time_zone": zones[at // 250], "windows": windows})


def in_a_second(what, action):
    """The gate runs other tests beside this one, so a slow call gets two more tries."""
    for _ in range(3):
        began = time.monotonic()
        result = action()
        took = time.monotonic() - began
        print(f"{took:6.3f} s  {what}", flush=True)
        if took < 1:
            return result
        time.sleep(4)  # A poll only plans again once its bid is this old.
    raise AssertionError(f"{what} is too slow")


def readiness():
    return call(ann, "GET", "/components/db/readiness")["faults"]


service = start()
try:
    ann = hire()
    call(ann, "PUT", "/components/db", {"servers": 2, "spare": 1})
    for task in tasks:
        call(ann, "PUT", f"/tasks/{task}", {"components": ["db"], "time_zone": "UTC", "protected_dates": []})
    for fault in ["slow", "missing"]:
        call(ann, "PUT", f"/components/db/approvals/{fault}", {"seconds": 30, "until": from_now(10**7)})
    a, b = (call(ann, "PUT", f"/components/db/agents/{server}")["key"] for server in "ab")

    set_hours(71)
    for fault in in_a_second("readiness, with hours that never meet", readiness):
        assert fault["obstacle"] == "outside_hours" and "next_opening" not in fault, fault
    assert in_a_second("a poll outside them", lambda: poll(a)) is None

    set_hours(72)
    for fault in in_a_second("readiness, with windows that all join up", readiness):
        assert fault["obstacle"] == "no_spare_capacity" and "next_opening" in fault, fault
    for pause in [5, 5, 5]:
        time.sleep(pause)
        report(a)
        report(b, tasks)
        order = in_a_second("a poll within them", lambda: poll(a))
    assert order
finally:
    service.kill()
