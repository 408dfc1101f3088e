"""How the scripts beside this one start the built server and call it. It isn't a test itself."""
import contextlib
import http.client
import json
import os
import subprocess

TOKENS = {"sara": "sara-0123456789abcdef", "carl": "carl-0123456789abcdef"}
SETTINGS = {"SPECIALIST_TOKENS": f"sara:{TOKENS['sara']}", "CLERK_TOKENS": f"carl:{TOKENS['carl']}"}


@contextlib.contextmanager
def running(**settings):
    """Gives the server's process once it's listening, and kills it afterwards."""
    env = os.environ | SETTINGS | settings
    process = subprocess.Popen([os.environ["PROGRAM"]], env=env, stdout=subprocess.PIPE)
    try:
        assert process.stdout.readline(), "the server didn't start"
        yield process
    finally:
        process.kill()
        process.wait()


def send(method, path, body=None, key=None, by="sara"):
    """Returns the reply's status and bytes. A body that's a string is sent as it is."""
    data = body if body is None or isinstance(body, str) else json.dumps(body)
    headers = {"Authorization": f"Bearer {TOKENS[by]}", "Content-Type": "application/json"}
    if key is not None:
        headers["Idempotency-Key"] = key
    connection = http.client.HTTPConnection("127.0.0.1", int(os.environ["PORT"]), timeout=60)
    with contextlib.closing(connection):
        connection.request(method, path, data, headers)
        reply = connection.getresponse()
        return reply.status, reply.read()


def call_for_bytes(method, path, body=None, **options):
    """Sends a request that has to succeed."""
    status, reply = send(method, path, body, **options)
    assert status < 300, f"{method} {path}: {status} {reply}"
    return reply


def call(method, path, body=None, **options):
    """Sends a request that has to succeed, and reads its reply as JSON."""
    return json.loads(call_for_bytes(method, path, body, **options))
