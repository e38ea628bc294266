"""People who go on playing while a script makes or applies a merger."""
import collections
import contextlib
import threading
import time
import urllib.error
from concurrent.futures import ThreadPoolExecutor

from helpers.server import call


def now():
    return time.strftime("%Y-%m-%dT%H:%M:%SZ", time.gmtime())


def activity(character):
    return "activity", "PUT", f"/characters/{character}/activity", {"last_active_at": now()}


def found_item(character):
    return "item", "POST", f"/characters/{character}/items", {"kind": "gem"}


def is_told_to_retry(reply, _body):
    """A write gets this if it waits too long for a merger, or conflicts on every try."""
    return reply.code == 503 and "retry-after" in reply.headers


@contextlib.contextmanager
def people_playing(count, draw_request, pause=0.02, may_refuse=lambda reply, body: False):
    """Each of them sends requests until the block ends, and any refusal fails the script unless
    `may_refuse` allows it. A request is a name for its kind, and then the arguments of `call`.
    Yields how long each kind took, when it was accepted."""
    done, times = threading.Event(), collections.defaultdict(list)

    def play():
        while not done.wait(pause):
            kind, *request = draw_request()
            began = time.monotonic()
            try:
                call(*request)
                times[kind].append(time.monotonic() - began)
            except urllib.error.HTTPError as reply:
                body = reply.read().decode()
                assert may_refuse(reply, body), f"{kind} got {reply.code}: {body}"

    with ThreadPoolExecutor(count) as pool:
        players = [pool.submit(play) for _ in range(count)]
        try:
            yield times
        finally:
            done.set()
    for player in players:
        player.result()
