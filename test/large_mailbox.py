#!/usr/bin/env python3
# Moves a large mailbox over real sockets, kills the first run, catches up on changes, and then
# brings in a map.
# COPIES sets the mailbox's size.
import datetime
import json
import os
import random
import subprocess
import tempfile
import time

import servers

rng = random.Random(1)
copies = int(os.environ.get("COPIES", 10_000))
old, new = servers.Old(), servers.New()
folders = [old.add_folder("Clients", f"Client {i}") for i in range(600)]
messages = [rng.randbytes(rng.randrange(4000)) for _ in range(copies)]
for i in range(copies):
    old.add(folders[0] if i % 2 else rng.choice(folders), rng.choice(messages))
old.add(folders[1], b"")
old.add(folders[1], rng.randbytes(50 << 20))
command, settings = [os.environ["PROGRAM"]], servers.settings(old, new)


def move_and_check():
    began = time.monotonic()
    run = subprocess.run(command, env=settings, stdout=subprocess.PIPE, text=True, check=True)
    print(f"{time.monotonic() - began:.1f} s", run.stdout.split("\n\n")[0], sep="\n")

    in_folders = {
        "/".join(path): {contents for contents, _ in old.messages[folder].values()}
        for folder, path in old.paths.items()
    }
    in_labels = {name: set() for name in new.names.values()}
    sent = datetime.datetime(2026, 11, 5, 8, 30, tzinfo=datetime.timezone.utc)
    for id, filing in new.filings.items():
        assert datetime.datetime.fromisoformat(filing["date"].replace("Z", "+00:00")) == sent
        for label in filing["labels"]:
            in_labels[new.names[label]].add(new.contents[id])
    assert in_labels == in_folders
    assert len(new.contents) == len(set().union(*in_folders.values()))

    rows = [row.split() for row in run.stdout.split("\n\n")[1].splitlines()[1:]]
    assert [row[-2:] for row in rows] == [[str(len(held))] * 2 for held in in_folders.values()]


with subprocess.Popen(command, env=settings) as first:
    while len(new.contents) < copies // 10 and first.poll() is None:
        time.sleep(0.01)
    first.kill()
move_and_check()

for i, message in enumerate(rng.sample(list(old.messages[folders[0]]), copies // 10)):
    contents = old.remove(folders[0], message)
    if i % 2:
        old.add(rng.choice(folders), contents, read=True)
del old.paths[folders[2]]
move_and_check()

# The largest folder goes into the new server's Inbox, a third are left out and the rest renamed.
new.names["inbox"], new.contents["welcome"] = "Inbox", b"Welcome"
new.file("welcome", {"labels": ["inbox"], "date": "2027-01-01T00:00:00Z", "read": False})
skipped = set(folders[3::3])
rules = [{"folder": old.paths[folder], "skip": True} for folder in skipped]
rules.append({"folder": old.paths[folders[0]], "into": "INBOX"})
rules.append({"folder": ["Clients"], "label": "Customers"})
names = {folder: f"Customers/{path[1]}" for folder, path in old.paths.items()}
names |= {folders[0]: "Inbox"} | {folder: "(left out)" for folder in skipped}

with tempfile.NamedTemporaryFile("w") as file:
    json.dump(rules, file)
    file.flush()
    command += ["--map", file.name]
    before = new.writes, dict(new.names)
    preview = subprocess.check_output(command + ["--preview"], env=settings, text=True)
    assert (new.writes, new.names) == before
    assert [row.split("  ")[-1].strip() for row in preview.splitlines()[1:]] == list(names.values())

    began = time.monotonic()
    passes = subprocess.check_output(command, env=settings, text=True).split("\n\n")[0]
    print(f"{time.monotonic() - began:.1f} s", passes, sep="\n")
    assert all(": 0 copied" in line for line in passes.splitlines())

expected = {
    name: {contents for contents, _ in old.messages[folder].values()}
    for folder, name in names.items()
    if folder not in skipped
}
expected["Inbox"].add(b"Welcome")
held = {name: set() for name in new.names.values()}
for id, filing in new.filings.items():
    for label in filing["labels"]:
        held[new.names[label]].add(new.contents[id])
assert held == expected
assert len(new.contents) == len(set().union(*expected.values()))
