"""Starts the built server and calls it, for the scripts in this folder."""
import contextlib
import http.client
import json
import os
import subprocess
import time

TOKEN = "the admin's token for this script"


def call(method, path, body=None, status=200):
    connection = http.client.HTTPConnection("127.0.0.1", int(os.environ["PORT"]), timeout=60)
    headers = {"Authorization": f"Bearer {TOKEN}", "Content-Type": "application/json"}
    connection.request(method, path, None if body is None else json.dumps(body), headers)
    reply = connection.getresponse()
    text = reply.read()
    connection.close()
    assert reply.status == status, (method, path, reply.status, text[:300])
    return text


def add(path, body):
    return json.loads(call("POST", path, body, status=201))["id"]


def wait_until_ready():
    for _ in range(300):
        try:
            return call("GET", "/healthz")
        except ConnectionError:
            time.sleep(0.1)
    raise SystemExit("the server didn't start")


def read_page(path, offset):
    started = time.monotonic()
    text = call("GET", f"{path}/chronology?offset={offset}")
    print(f"a page of {len(text) / 1e6:.0f} MB took {time.monotonic() - started:.1f} s")
    return json.loads(text)


@contextlib.contextmanager
def running_server():
    server = subprocess.Popen([os.environ["PROGRAM"]], env={**os.environ, "ADMIN_TOKEN": TOKEN})
    try:
        wait_until_ready()
        yield
    finally:
        server.terminate()
        server.wait()
