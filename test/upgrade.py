#!/usr/bin/env python3
"""Starts the built server on an older release's data, which has rulings that it would now refuse.

The program at commit 08c9e23 wrote old_release/data.tar.gz, and sent the replies in rulings.jsonl.
"""
import json
import pathlib
import subprocess

from server import call, call_for_bytes, running, send

OLD = pathlib.Path(__file__).parent / "old_release"
REFUSALS = ["only_repacking", "code_too_short", "bad_request"]

subprocess.run(["tar", "-xzf", OLD / "data.tar.gz", "--no-same-owner"], check=True)
with running(SPECIALIST_TOKENS="{}", DATA="data"):
    given = (OLD / "rulings.jsonl").read_bytes().splitlines()
    for sent, refusal in zip(given, REFUSALS, strict=True):
        ruling = json.loads(sent)
        assert call_for_bytes("GET", f"/rulings/{ruling['id']}", by="carl") == sent, "a ruling has changed"

        request = {"destination": ruling["destination"], "product": ruling["product"]}
        _, again = send("POST", "/rulings", request, by="carl")
        assert json.loads(again)["error"] == refusal

    assert len(call("GET", "/rulings", by="carl")["items"]) == len(given)
