#!/usr/bin/env python3
"""Fills every quota, and runs one drill that affects every task and watches every server."""
import contextlib
import random
import time
from concurrent.futures import ThreadPoolExecutor

from support.service import OPERATOR, call, from_now, hire, poll, report, start

components = [f"{number:064}" for number in range(1000)]
tasks = components
shared, others = components[0], components[1:]
servers = [(component, f"{number:064}") for component in components for number in range(5)]
dates = [{"first": f"{year}-04-01", "last": f"{year}-04-15"} for year in range(1900, 2000)]
pool = ThreadPoolExecutor(16)


def each(action, items):
    return list(pool.map(action, items))


@contextlib.contextmanager
def timed(what):
    began = time.monotonic()
    yield
    print(f"{time.monotonic() - began:6.2f} s  {what}", flush=True)


def list_task(at):
    behind = [shared] + random.Random(at).sample(others, 49)
    body = {"components": behind, "time_zone": "America/New_York", "protected_dates": dates}
    call(ann, "PUT", f"/tasks/{tasks[at]}", body)


def approve(component):
    for fault in ["slow", "missing"]:
        body = {"seconds": 300, "until": from_now(3600)}
        call(ann, "PUT", f"/components/{component}/approvals/{fault}", body)


def report_all(drill=None, failed=0):
    each(lambda key: report(key, drill=drill), keys[1:])
    report(keys[0], tasks, failed=failed, drill=drill)


def let_bids_age():
    """A component only plans a drill again once its last bid is 4 seconds old."""
    time.sleep(4)


service = start()
try:
    ann = hire()
    with timed("list 1,000 components, 1,000 tasks and 5,000 agents"):
        each(lambda name: call(ann, "PUT", f"/components/{name}", {"servers": 5, "spare": 1}), components)
        each(list_task, range(len(tasks)))
        each(approve, components)
        keys = each(lambda it: call(ann, "PUT", "/components/%s/agents/%s" % it)["key"], servers)

    task = {"components": [shared], "time_zone": "UTC", "protected_dates": []}
    for path, body in [
        ("/components/extra", {"servers": 2, "spare": 1}),
        ("/tasks/extra", task),
        (f"/components/{shared}/agents/extra", None),
    ]:
        assert call(ann, "PUT", path, body, refusal=409)["error"] == "quota"

    with timed("5,000 polls, with no health reports yet"):
        assert not any(each(poll, keys))

    let_bids_age()
    each(report, keys[:-1])
    with timed("GET readiness, with no baselines"):
        faults = call(ann, "GET", f"/components/{shared}/readiness")["faults"]
        assert [fault["tasks"] for fault in faults] == [tasks] * 2
    report(keys[0], tasks)
    with timed("GET readiness, with one server silent"):
        faults = call(ann, "GET", f"/components/{shared}/readiness")["faults"]
        assert [fault["obstacle"] for fault in faults] == ["server_silent"] * 2, faults
    with timed("5,000 polls that wait for it"):
        assert not any(each(poll, keys))

    # Every component could start a drill, but the shared one has the most left to test.
    let_bids_age()
    with timed("5,000 reports"):
        report_all()
    with timed("5,000 polls that compete"):
        assert not any(each(poll, keys))
    for _ in range(20):
        report_all()
        order = poll(keys[0])
        if order:
            break
        time.sleep(1)

    drill = order["id"]

    # Each task then has 5 failures, with 2 expected, so every call has to work out its margin.
    with timed("5,000 reports during it"):
        report_all(drill, failed=5)
    with timed("5,000 polls during it"):
        assert not any(each(poll, keys[1:]))
    with timed("5,000 more reports"):
        report_all(drill)
    assert "ending" not in call(ann, "GET", f"/drills/{drill}")
    with timed("end it with a bad report on every task"):
        report(keys[0], tasks, failed=50, drill=drill)
        assert poll(keys[0]) is None
    assert call(ann, "GET", f"/drills/{drill}")["ending"] == "task_suffered"

    for path in ["/components", "/tasks", "/map", "/history", f"/components/{shared}/readiness"]:
        with timed(f"GET {path[:12]}"):
            call(ann, "GET", path)
    with timed("release the shared component"):
        call(ann, "PUT", f"/components/{shared}", {"servers": 5, "spare": 1, "release": "2"})

    operator = call(None, "POST", "/login", OPERATOR)["token"]
    [person] = call(operator, "GET", "/people")["people"]
    with timed("remove the person who enrolled every agent"):
        call(operator, "DELETE", f"/people/{person['id']}")
    with timed("5,000 polls with revoked keys"):
        each(lambda key: call(key, "POST", "/agent/poll", refusal=401), keys)
finally:
    service.kill()
