"""Starts the built server and calls it, for the scripts in this folder. This isn't one of them."""
import http.client
import json
import os
import subprocess
import time
from contextlib import contextmanager
from decimal import Decimal

PORT = int(os.environ["PORT"])
ADMIN_TOKEN = "a-token-for-this-script-alone"


class Client:
    """Expects every call to succeed, and prints any that takes over `slow` seconds."""

    def __init__(self, token=ADMIN_TOKEN, port=PORT, timeout=150, slow=None):
        self.token, self.port, self.timeout, self.slow = token, port, timeout, slow

    def call(self, method, path, body=None):
        # With no spaces, as much as possible fits in a request.
        sent = None if body is None else json.dumps(body, separators=(",", ":"))
        headers = {"authorization": "Bearer " + self.token, "content-type": "application/json"}
        began = time.monotonic()
        connection = http.client.HTTPConnection("127.0.0.1", self.port, timeout=self.timeout)
        connection.request(method, path, sent, headers)
        reply = connection.getresponse()
        text = reply.read()
        connection.close()
        seconds = time.monotonic() - began
        if self.slow is not None and seconds > self.slow:
            print(f"{method} {path} took {seconds:.1f} s")
        assert reply.status < 300, f"{method} {path}: {reply.status} {text}"
        return json.loads(text or "null", parse_float=Decimal)

    def get(self, path):
        return self.call("GET", path)

    def post(self, path, **body):
        return self.call("POST", path, body)

    def listed(self, path):
        """Yields the items of every page."""
        page = self.get(path)
        yield from page["items"]
        while page.get("next"):
            page = self.get(f"{path}?after={page['next']}")
            yield from page["items"]

    def charges(self, fires):
        """Returns what's owed, by fire and cost."""
        return {
            (fire, each["cost_id"]): each["amount"]
            for fire in fires
            for each in self.listed(f"/fires/{fire}/charges")
        }


def hose(quantity, item_id=1):
    return [{"item_id": item_id, "quantity": quantity}]


def wait_until_up(port):
    for _ in range(300):
        try:
            return Client(port=port).get("/totals")
        except OSError:
            time.sleep(0.1)
    raise AssertionError("the server didn't start")


@contextmanager
def running_server(copies=1):
    """Runs copies of the server on one database, and gives their ports. The first is PORT."""
    ports = range(PORT, PORT + copies)
    env = {**os.environ, "ADMIN_TOKEN": ADMIN_TOKEN}
    servers = [subprocess.Popen([env["PROGRAM"]], env={**env, "PORT": str(port)}) for port in ports]
    try:
        for port in ports:
            wait_until_up(port)
        yield ports
    finally:
        for server in servers:
            server.terminate()
            server.wait()
