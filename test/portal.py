"""What the scripts share: starting the built program, and calling it."""
import contextlib
import csv
import io
import json
import os
import subprocess
import urllib.error
import urllib.request


def call(token, method, path, body=None, expect=(200, 201, 204)):
    headers = {"content-type": "application/json"}
    if token:
        headers["authorization"] = f"Bearer {token}"
    data = None if body is None else json.dumps(body).encode()
    request = urllib.request.Request(os.environ["URL"] + path, data, headers, method=method)
    try:
        reply = urllib.request.urlopen(request, timeout=150)
    except urllib.error.HTTPError as refusal:
        reply = refusal
    text = reply.read().decode("utf-8-sig")
    assert reply.status in expect, (method, path, reply.status, text)
    if ".csv" in path:
        return list(csv.DictReader(io.StringIO(text)))
    return json.loads(text) if text else None


def log_in(name):
    return call(None, "POST", "/login", {"name": name, "password": f"{name} likes basalt"})


def enroll(prof, name, role="student"):
    code = call(prof, "POST", "/members", {"name": name, "role": role})["code"]
    call(None, "POST", "/join", {"code": code, "password": f"{name} likes basalt"})
    return log_in(name)


def add_site(prof, name, specimens, limit=50):
    site = {"name": name, "max_deviation": limit, "specimens": specimens}
    return call(prof, "POST", "/sites", site)["id"]


@contextlib.contextmanager
def running():
    """Runs the program, and gives the first instructor's token."""
    settings = {"INSTRUCTOR_NAME": "prof", "INSTRUCTOR_PASSWORD": "prof likes basalt"}
    server = subprocess.Popen(
        [os.environ["PROGRAM"]], env=os.environ | settings, stdout=subprocess.PIPE, text=True
    )
    try:
        assert server.stdout.readline().startswith("ready")
        yield log_in("prof")["token"]
    finally:
        server.terminate()
        server.wait()
