#!/usr/bin/env python3
# Moves mail over real sockets that share one slow line. It takes under five minutes, so the gate
# doesn't run it. After `stet build`, run `PROGRAM=tmp/main slow/slow_line.py`.
import concurrent.futures
import os
import random
import socket
import sys
import threading
import time

sys.path.insert(0, os.path.join(os.path.dirname(__file__), "..", "test"))
import servers


class Line:
    """Carries this many bytes a second in all. Its connections take turns, 500 bytes at a time."""

    def __init__(self, rate):
        self.rate, self.free_at, self.lock = rate, 0, threading.Lock()

    def carry(self, source, sink):
        try:
            while piece := source.recv(500):
                with self.lock:
                    self.free_at = max(self.free_at, time.monotonic()) + len(piece) / self.rate
                    arrives_at = self.free_at
                time.sleep(max(arrives_at - time.monotonic(), 0))
                sink.sendall(piece)
            sink.shutdown(socket.SHUT_WR)
        except OSError:
            pass  # The program has hung up.

    def to(self, url):
        listener = socket.create_server(("127.0.0.1", 0))

        def accept():
            while True:
                near, _ = listener.accept()
                far = socket.create_connection(("127.0.0.1", int(url.split(":")[-1])))
                for ends in [(near, far), (far, near)]:
                    threading.Thread(target=self.carry, args=ends, daemon=True).start()

        threading.Thread(target=accept, daemon=True).start()
        return f"http://127.0.0.1:{listener.getsockname()[1]}"


def move(sizes, rate, slow_urls):
    old, new, line = servers.Old(), servers.New(), Line(rate)
    inbox = old.add_folder("Inbox")
    messages = [random.Random(i).randbytes(size) for i, size in enumerate(sizes)]
    for contents in messages:
        old.add(inbox, contents)
    settings = servers.settings(old, new)
    settings |= {name: line.to(settings[name]) for name in slow_urls}

    run = servers.timed_run(f"At {rate} bytes a second to {slow_urls}", settings, timeout=300)
    assert run.returncode == 0 and run.stderr == f"copied {len(sizes)} from Inbox\n", run
    assert set(new.contents.values()) == set(messages)


cases = [
    ([400_000] * 8, 25_000, ["OLD_URL"]),
    ([250_000] * 8, 10_000, ["OLD_URL"]),
    ([250_000] * 8, 10_000, ["NEW_URL"]),
    ([300_000] + [20_000] * 40, 10_000, ["OLD_URL", "NEW_URL"]),
]
with concurrent.futures.ThreadPoolExecutor(len(cases)) as pool:
    list(pool.map(lambda case: move(*case), cases))
