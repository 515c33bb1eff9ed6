"""Starts the built program for a script, and calls it."""
import contextlib
import datetime
import http.client
import json
import os
import subprocess
import time

ADMIN_TOKEN = "the admin's token for scripts"


def day(offset):
    return str(datetime.date.today() + datetime.timedelta(days=offset))


class Client:
    def __init__(self, port):
        self.port = port
        self.connection = http.client.HTTPConnection("127.0.0.1", port, timeout=60)

    def call(self, method, path, body=None):
        """Returns the status and the parsed body."""
        headers = {"authorization": f"Bearer {ADMIN_TOKEN}", "content-type": "application/json"}
        sent = None if body is None else json.dumps(body, ensure_ascii=False).encode()
        self.connection.request(method, path, sent, headers)
        reply = self.connection.getresponse()
        text = reply.read()
        return reply.status, json.loads(text) if text else None

    def must(self, method, path, body=None):
        status, reply = self.call(method, path, body)
        assert status < 300, (method, path, status, reply)
        return reply


def is_listening(port):
    try:
        Client(port).connection.connect()
        return True
    except ConnectionRefusedError:
        return False


@contextlib.contextmanager
def server(port):
    settings = dict(os.environ, PORT=str(port), ADMIN_TOKEN=ADMIN_TOKEN)
    with open(f"server-{port}.log", "w") as log:
        process = subprocess.Popen([os.environ["PROGRAM"]], env=settings, stdout=log, stderr=log)
    try:
        deadline = time.monotonic() + 60
        while not is_listening(port):
            assert process.poll() is None and time.monotonic() < deadline, open(log.name).read()
            time.sleep(0.05)
        yield process
    finally:
        process.terminate()
        process.wait()
