"""Starts the built server, and calls it as the admin. The scripts here and in slow/ import this."""
import json
import os
import subprocess
import time
import urllib.error
import urllib.request

TOKEN = "the-admin-token-for-this-script"


def call(method, path, body=None, status=200):
    data = None if body is None else json.dumps(body, separators=(",", ":")).encode()
    headers = {"authorization": f"Bearer {TOKEN}", "content-type": "application/json"}
    request = urllib.request.Request(os.environ["URL"] + path, data, headers, method=method)
    started = time.monotonic()
    try:
        reply = urllib.request.urlopen(request, timeout=60)
    except urllib.error.HTTPError as refusal:
        reply = refusal
    text = reply.read()
    if method == "GET":
        print(f"{time.monotonic() - started:6.3f} s  {reply.status} {path}", flush=True)
    assert reply.status == status, (method, path, reply.status, text[:500])
    return json.loads(text)


def add_part(kind, **fields):
    return call("POST", "/parts", {"name": kind, "kind": kind, **fields}, 201)["id"]


def save_build(part_ids, needs=None):
    build = {"name": "Big", "parts": part_ids}
    if needs:
        build["checklist_id"] = call("POST", "/checklists", {"name": "Big", "needs": needs}, 201)["id"]
    return "/builds/%d" % call("POST", "/builds", build, 201)["id"]


def prompt_page(path):
    started = time.monotonic()
    page = call("GET", path)
    assert time.monotonic() - started < 3, path
    return page


def wait_for_server():
    for _ in range(300):
        try:
            return urllib.request.urlopen(os.environ["URL"] + "/healthz", timeout=5)
        except OSError:
            time.sleep(0.1)
    raise SystemExit("the server didn't start")


def run(*scenes):
    server = subprocess.Popen([os.environ["PROGRAM"]], env={**os.environ, "ADMIN_TOKEN": TOKEN})
    try:
        wait_for_server()
        for scene in scenes:
            scene()
    finally:
        server.terminate()
        server.wait()
