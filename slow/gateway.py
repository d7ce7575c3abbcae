#!/usr/bin/env python3
"""Runs a drill for each of 999 tasks that all depend on one gateway of 1,000 servers.

    PROGRAM=tmp/main PORT=8090 slow/gateway.py [healthy | unhealthy | silent | unlisted | growing]

With `healthy`, every drill has to complete. With `unhealthy` or `silent`, one of the gateway's
servers turns so during the first drills. With `unlisted`, the tasks don't depend on the gateway. With
`growing`, its servers are only enrolled once all the drills have begun.
"""
import asyncio
import collections
import json
import os
import pathlib
import random
import resource
import sys
import tempfile
import time

sys.path.append(str(pathlib.Path(__file__).resolve().parent.parent / "test"))
from support.service import call, from_now, hire, start

[scene] = sys.argv[1:] or ["healthy"]
names = [f"own-{number}" for number in range(999)]
gateway_size = 1000
longest_round = 0
trouble = None


async def post(connection, key, path, body=None):
    reader, writer = connection
    text = json.dumps(body) if body else ""
    writer.write(
        f"POST {path} HTTP/1.1\r\nhost: 127.0.0.1\r\nauthorization: Bearer {key}\r\n"
        f"content-type: application/json\r\ncontent-length: {len(text)}\r\n\r\n{text}".encode()
    )
    head = (await reader.readuntil(b"\r\n\r\n")).lower()
    reply = await reader.readexactly(int(head.split(b"content-length:")[1].split()[0]))
    assert head.split()[1] == b"200", (path, head, reply)
    return json.loads(reply)


async def run_agent(key, task=None, may_fail=False):
    global longest_round
    due = time.monotonic() + random.uniform(0, 5)
    await asyncio.sleep(due - time.monotonic())
    connection = await asyncio.open_connection("127.0.0.1", int(os.environ["PORT"]))
    drill = None
    while not (may_fail and trouble == "silent"):
        counts = {task: {"succeeded": 100, "failed": 0}} if task else {}
        healthy = not (may_fail and trouble == "unhealthy")
        body = {"measured_at": from_now(0), "healthy": healthy, "drill": drill, "tasks": counts}
        await post(connection, key, "/agent/report", body)
        order = (await post(connection, key, "/agent/poll"))["drill"]
        drill = order and order["id"]
        longest_round = max(longest_round, time.monotonic() - due)
        due += 5
        await asyncio.sleep(due - time.monotonic())


def endings():
    found, cursor = collections.Counter(), ""
    while cursor is not None:
        page = call(ann, "GET", f"/history?from={cursor}")
        found.update(drill["ending"] for drill in page["drills"])
        cursor = page.get("next")
    return found


def open_drills():
    return len(call(ann, "GET", "/drills")["drills"])


def all_approved():
    return all(call(ann, "GET", f"/components/{name}/approvals")["approvals"] for name in names)


def direct():
    global trouble
    time.sleep(15)
    for name in names:
        call(ann, "PUT", f"/components/{name}/approvals/slow", {"seconds": 60, "until": from_now(7200)})

    time.sleep(25)
    going = open_drills()
    assert going == (len(names) if scene in ("unlisted", "growing") else 99), going
    if scene == "growing":
        for number in range(gateway_size):
            enroll("gateway", number)
        assert endings() == {"portal_changed": going} and all_approved(), endings()
        return

    if scene in ("unhealthy", "silent"):
        trouble = scene
        time.sleep(20)
        ending = "server_unhealthy" if scene == "unhealthy" else "reports_missing"
        assert endings() == {ending: going} and open_drills() == 0, endings()
        return

    deadline = time.monotonic() + 3600
    while (ended := endings())["completed"] < len(names):
        print(f"{open_drills()} open, {dict(ended)}, longest round {longest_round:.2f} s", flush=True)
        assert set(ended) <= {"completed"} and time.monotonic() < deadline, ended
        time.sleep(20)
    assert all_approved()


async def run_portal():
    async with asyncio.TaskGroup() as group:
        agents = [group.create_task(run_agent(*agent)) for agent in fleet]
        await asyncio.to_thread(direct)
        for agent in agents:
            agent.cancel()


def enroll(component, server):
    return call(ann, "PUT", f"/components/{component}/agents/{server}")["key"]


_, most_files = resource.getrlimit(resource.RLIMIT_NOFILE)
resource.setrlimit(resource.RLIMIT_NOFILE, (most_files, most_files))
os.environ["PROGRAM"] = os.path.abspath(os.environ["PROGRAM"])
with tempfile.TemporaryDirectory() as folder:
    os.chdir(folder)
    service = start()
    try:
        ann = hire()
        call(ann, "PUT", "/components/gateway", {"servers": gateway_size, "spare": 1})
        first_servers = range(0 if scene == "growing" else gateway_size)
        fleet = [(enroll("gateway", number), None, number == 0) for number in first_servers]
        for name in names:
            call(ann, "PUT", f"/components/{name}", {"servers": 2, "spare": 1})
            behind = [name] if scene == "unlisted" else [name, "gateway"]
            call(ann, "PUT", f"/tasks/{name}", {"components": behind, "time_zone": "UTC", "protected_dates": []})
            fleet += [(enroll(name, "a"), None), (enroll(name, "b"), name)]

        asyncio.run(run_portal())
        print(f"An agent's report and poll took {longest_round:.2f} s at most.")
        assert longest_round < 5
    finally:
        service.kill()
