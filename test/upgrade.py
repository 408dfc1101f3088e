#!/usr/bin/env python3
"""Starts the built server on an older release's data, which has rulings that it would now refuse.

The program at commit 08c9e23 wrote old_release/data.tar.gz, and sent the replies in rulings.jsonl.
"""
import json
import os
import pathlib
import subprocess
import urllib.error
import urllib.request

OLD = pathlib.Path(__file__).parent / "old_release"
TOKEN = "carl-0123456789abcdef"
REFUSALS = ["only_repacking", "code_too_short", "bad_request"]


def call(path, body=None):
    data = None if body is None else json.dumps(body).encode()
    headers = {"Authorization": f"Bearer {TOKEN}", "Content-Type": "application/json"}
    request = urllib.request.Request(os.environ["URL"] + path, data, headers)
    try:
        with urllib.request.urlopen(request, timeout=60) as reply:
            return reply.read()
    except urllib.error.HTTPError as refusal:
        return refusal.read()


subprocess.run(["tar", "-xzf", OLD / "data.tar.gz", "--no-same-owner"], check=True)
settings = {"SPECIALIST_TOKENS": "{}", "CLERK_TOKENS": f"carl:{TOKEN}", "DATA": "data"}
server = subprocess.Popen([os.environ["PROGRAM"]], env=os.environ | settings, stdout=subprocess.PIPE)
try:
    assert server.stdout.readline(), "the server didn't start"
    given = (OLD / "rulings.jsonl").read_bytes().splitlines()
    for sent, refusal in zip(given, REFUSALS, strict=True):
        ruling = json.loads(sent)
        assert call(f"/rulings/{ruling['id']}") == sent, "a ruling has changed"

        again = call("/rulings", {"destination": ruling["destination"], "product": ruling["product"]})
        assert json.loads(again)["error"] == refusal

    assert len(json.loads(call("/rulings"))["items"]) == len(given)
finally:
    server.kill()
    server.wait()
