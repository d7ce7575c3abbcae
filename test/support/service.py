"""Starts the built service and calls it, for the scripts in test/."""
import datetime
import http.client
import json
import os
import subprocess
import threading

OPERATOR = {"name": "operator", "password": "an operator's password"}
connections = threading.local()


def start():
    """Returns the service's process, once it's listening."""
    settings = {"OPERATOR_NAME": OPERATOR["name"], "OPERATOR_PASSWORD": OPERATOR["password"]}
    with open("service.log", "a") as log:
        process = subprocess.Popen(
            [os.environ["PROGRAM"]], env=os.environ | settings, stdout=subprocess.PIPE, stderr=log
        )
    assert process.stdout.readline(), open("service.log").read()
    connections.open = None
    return process


def call(token, method, path, body=None, refusal=None):
    """Returns the reply's JSON, and fails unless its status is `refusal`, or without one, 2xx."""
    if getattr(connections, "open", None) is None:
        connections.open = http.client.HTTPConnection("127.0.0.1", int(os.environ["PORT"]))
    headers = {"content-type": "application/json"}
    if token:
        headers["authorization"] = f"Bearer {token}"
    connections.open.request(method, path, body and json.dumps(body).encode(), headers)
    reply = connections.open.getresponse()
    text = reply.read()
    assert reply.status == refusal if refusal else reply.status < 300, (method, path, reply.status, text)
    return json.loads(text) if text else None


def hire():
    """Returns the token of a new person in an agency."""
    login = {"name": "ann", "password": "a long password"}
    operator = call(None, "POST", "/login", OPERATOR)["token"]
    call(operator, "POST", "/people", login | {"agency": "motor"})
    return call(None, "POST", "/login", login)["token"]


def from_now(seconds):
    now = datetime.datetime.now(datetime.timezone.utc)
    return (now + datetime.timedelta(seconds=seconds)).isoformat()


def report(key, tasks=(), failed=0, drill=None):
    counts = {task: {"succeeded": 100 - failed, "failed": failed} for task in tasks}
    body = {"measured_at": from_now(0), "healthy": True, "drill": drill, "tasks": counts}
    return call(key, "POST", "/agent/report", body)


def poll(key):
    return call(key, "POST", "/agent/poll")["drill"]
