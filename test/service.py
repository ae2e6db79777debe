"""Starts the built server and calls it as the publisher. The scripts beside this file import it."""
import http.client
import json
import os
import random
import subprocess
import threading
import time
import uuid
from decimal import Decimal

TOKEN = "the-admin-token-for-this-script"


class Service:
    """Copies of the server on the script's database, which run for the length of a `with`."""

    def __init__(self, copies=1, sends_idempotency_keys=False):
        self.ports = [int(os.environ["PORT"]) + at for at in range(copies)]
        self.sends_idempotency_keys = sends_idempotency_keys
        self.processes = []

    def __enter__(self):
        try:
            self.start()
        except BaseException:
            self.kill()
            raise
        return self

    def __exit__(self, *_):
        self.kill()

    def start(self):
        self.this_thread = threading.local()
        for port in self.ports:
            settings = dict(os.environ, PORT=str(port), ADMIN_TOKEN=TOKEN)
            with open(f"{port}.log", "a") as log:
                process = subprocess.Popen([os.environ["PROGRAM"]], env=settings, stderr=log)
            self.processes.append(process)
            wait_until_up(port)

    def kill(self):
        while self.processes:
            process = self.processes.pop()
            process.kill()
            process.wait()

    def connection(self):
        """Returns this thread's connection to one of the copies, chosen at random."""
        # The server closes a connection that's left idle, so begin again after a pause.
        now = time.monotonic()
        if now > getattr(self.this_thread, "expires", -1):
            self.this_thread.connections = [connect(port) for port in self.ports]
        self.this_thread.expires = now + 5
        return random.choice(self.this_thread.connections)

    def call(self, method, path, body=None):
        """Returns the reply's JSON. A refusal fails the script."""
        headers = {"authorization": f"Bearer {TOKEN}", "content-type": "application/json"}
        if self.sends_idempotency_keys:
            headers["idempotency-key"] = str(uuid.uuid4())
        connection = self.connection()
        connection.request(method, path, None if body is None else json.dumps(body), headers)
        reply = connection.getresponse()
        text = reply.read()
        assert reply.status < 300, f"{method} {path} got {reply.status}: {text}"
        return json.loads(text, parse_float=Decimal)

    def every_page(self, path, seconds=float("inf")):
        """Returns all of a list's items. It fails the script if that takes over `seconds`."""
        deadline = time.monotonic() + seconds
        page = self.call("GET", path)
        items = page["items"]
        while page.get("next"):
            page = self.call("GET", f"{path}{'&' if '?' in path else '?'}after={page['next']}")
            items += page["items"]
            assert time.monotonic() < deadline, f"{path} gave only {len(items)} rows in {seconds} s"
        return items


def connect(port):
    return http.client.HTTPConnection("127.0.0.1", port, timeout=60)


def wait_until_up(port):
    for _ in range(600):
        try:
            connection = connect(port)
            connection.request("GET", "/healthz")
            if connection.getresponse().status == 200:
                return
        except OSError:
            pass
        time.sleep(0.1)
    raise SystemExit("the server didn't start:\n" + open(f"{port}.log").read())


def timed(name, work):
    began = time.monotonic()
    result = work()
    print(f"{name}: {time.monotonic() - began:.2f} s")
    return result
