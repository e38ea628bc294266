"""The built program, and ways to call it and its database."""
import contextlib
import json
import os
import subprocess
import time
import urllib.request

TOKEN = "the-admin-token-for-this-test"


def sql(statements):
    command = ["psql", "-qAtX", "-v", "ON_ERROR_STOP=1", os.environ["DATABASE_URL"]]
    return subprocess.check_output(command, input=statements, text=True).strip()


def call(method, path, body=None, token=TOKEN):
    """Raises an error unless the reply is a success."""
    headers = {"authorization": f"Bearer {token}", "content-type": "application/json"}
    data = json.dumps(body).encode() if body else None
    request = urllib.request.Request(os.environ["URL"] + path, data, headers, method=method)
    with urllib.request.urlopen(request, timeout=300) as reply:
        return json.loads(reply.read() or "null")


def listed_for(account, path):
    """All the pages of one of that player's lists."""
    token = call("POST", f"/accounts/{account}/token")["token"]
    pages = [call("GET", path, token=token)]
    while pages[-1].get("next"):
        pages.append(call("GET", f"{path}?after={pages[-1]['next']}", token=token))
    return [item for page in pages for item in page["items"]]


def timed_post(path, body=None):
    began = time.monotonic()
    reply = call("POST", path, body)
    print(f"POST {path}: {reply['change_count']} changes in {time.monotonic() - began:.1f} s")
    return reply


def make_merger(source, target, is_binding=False):
    body = {"source_world_id": source, "target_world_id": target, "is_binding": is_binding}
    return timed_post("/mergers", body)


def make_merger_quickly(source, target):
    """The limit allows for a slow machine that's running other scripts too."""
    began = time.monotonic()
    merger = make_merger(source, target)
    assert time.monotonic() - began < 12, "planning took more than a few seconds"
    return merger


def announce(merger):
    call("POST", f"/mergers/{merger['id']}/announce")


def apply(merger):
    return timed_post(f"/mergers/{merger['id']}/apply")


def wait_until_up():
    for _ in range(300):
        with contextlib.suppress(OSError):
            return call("GET", "/worlds")
        time.sleep(0.1)
    raise TimeoutError("the server didn't start")


@contextlib.contextmanager
def running_server():
    server = subprocess.Popen([os.environ["PROGRAM"]], env={**os.environ, "ADMIN_TOKEN": TOKEN})
    try:
        wait_until_up()
        yield
    finally:
        server.terminate()
        server.wait()
