#!/usr/bin/env python3
# Moves a large mailbox over real sockets, kills the first run, and then catches up on changes.
# COPIES sets the mailbox's size.
import datetime
import os
import random
import subprocess
import time

import servers

rng = random.Random(1)
copies = int(os.environ.get("COPIES", 10_000))
old, new = servers.Old(), servers.New()
folders = [old.add_folder("Clients", f"Client {i}") for i in range(600)]
messages = [rng.randbytes(rng.randrange(4000)) for _ in range(copies)]
for i in range(copies):
    old.add(folders[0] if i % 2 else rng.choice(folders), rng.choice(messages))
old.add(folders[1], b"")
old.add(folders[1], rng.randbytes(50 << 20))
command, settings = [os.environ["PROGRAM"]], servers.settings(old, new)


def move_and_check():
    began = time.monotonic()
    run = subprocess.run(command, env=settings, stdout=subprocess.PIPE, text=True, check=True)
    print(f"{time.monotonic() - began:.1f} s", run.stdout.split("\n\n")[0], sep="\n")

    in_folders = {
        "/".join(path): {contents for contents, _ in old.messages[folder].values()}
        for folder, path in old.paths.items()
    }
    in_labels = {name: set() for name in new.names.values()}
    sent = datetime.datetime(2026, 11, 5, 8, 30, tzinfo=datetime.timezone.utc)
    for id, filing in new.filings.items():
        assert datetime.datetime.fromisoformat(filing["date"].replace("Z", "+00:00")) == sent
        for label in filing["labels"]:
            in_labels[new.names[label]].add(new.contents[id])
    assert in_labels == in_folders
    assert len(new.contents) == len(set().union(*in_folders.values()))

    rows = [row.split() for row in run.stdout.split("\n\n")[1].splitlines()[1:]]
    assert [row[-2:] for row in rows] == [[str(len(held))] * 2 for held in in_folders.values()]


with subprocess.Popen(command, env=settings) as first:
    while len(new.contents) < copies // 10 and first.poll() is None:
        time.sleep(0.01)
    first.kill()
move_and_check()

for i, message in enumerate(rng.sample(list(old.messages[folders[0]]), copies // 10)):
    contents = old.remove(folders[0], message)
    if i % 2:
        old.add(rng.choice(folders), contents, read=True)
del old.paths[folders[2]]
move_and_check()
