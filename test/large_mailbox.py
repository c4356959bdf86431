#!/usr/bin/env python3
# Moves a large mailbox over real sockets, kills the first run, catches up on changes, and then
# brings in a map.
# COPIES sets the mailbox's size.
import datetime
import json
import os
import random
import subprocess
import tempfile
import time

import servers

rng = random.Random(1)
copies = int(os.environ.get("COPIES", 10_000))
old, new = servers.Old(), servers.New()
folders = [old.add_folder("Clients", f"Client {i}") for i in range(600)]
messages = [rng.randbytes(rng.randrange(4000)) for _ in range(copies)]
for i in range(copies):
    old.add(folders[0] if i % 2 else rng.choice(folders), rng.choice(messages))
old.add(folders[1], b"")
old.add(folders[1], rng.randbytes(50 << 20))
program, settings = os.environ["PROGRAM"], servers.settings(old, new)


def move_and_check(title):
    run = servers.timed_run(title, settings)
    assert run.returncode == 0, run.stderr

    in_folders = {"/".join(path): old.contents_of(folder) for folder, path in old.paths.items()}
    new.expect_holds(in_folders)
    sent = datetime.datetime(2026, 11, 5, 8, 30, tzinfo=datetime.timezone.utc)
    for filing in new.filings.values():
        assert datetime.datetime.fromisoformat(filing["date"].replace("Z", "+00:00")) == sent

    rows = [row.split() for row in run.stdout.split("\n\n")[1].splitlines()[1:]]
    assert [row[-2:] for row in rows] == [[str(len(held))] * 2 for held in in_folders.values()]


with subprocess.Popen([program], env=settings) as first:
    while len(new.contents) < copies // 10 and first.poll() is None:
        time.sleep(0.01)
    first.kill()
move_and_check("After a kill")

for i, message in enumerate(rng.sample(list(old.messages[folders[0]]), copies // 10)):
    contents = old.remove(folders[0], message)
    if i % 2:
        old.add(rng.choice(folders), contents, read=True)
del old.paths[folders[2]]
move_and_check("Catching up")

# The largest folder goes into the new server's Inbox, a third are left out and the rest renamed.
new.names["inbox"], new.contents["welcome"] = "Inbox", b"Welcome"
new.file("welcome", {"labels": ["inbox"], "date": "2027-01-01T00:00:00Z", "read": False})
skipped = set(folders[3::3])
rules = [{"folder": old.paths[folder], "skip": True} for folder in skipped]
rules.append({"folder": old.paths[folders[0]], "into": "INBOX"})
rules.append({"folder": ["Clients"], "label": "Customers"})
names = {folder: f"Customers/{path[1]}" for folder, path in old.paths.items()}
names |= {folders[0]: "Inbox"} | {folder: "(left out)" for folder in skipped}

with tempfile.NamedTemporaryFile("w") as file:
    json.dump(rules, file)
    file.flush()
    options = ["--map", file.name]
    before = new.writes, dict(new.names)
    preview = subprocess.check_output([program, *options, "--preview"], env=settings, text=True)
    assert (new.writes, new.names) == before
    assert [row.split("  ")[-1].strip() for row in preview.splitlines()[1:]] == list(names.values())

    run = servers.timed_run("With a map", settings, *options)
    assert run.returncode == 0, run.stderr
    assert all(": 0 copied" in line for line in run.stdout.split("\n\n")[0].splitlines())

expected = {
    name: old.contents_of(folder) for folder, name in names.items() if folder not in skipped
}
expected["Inbox"].add(b"Welcome")
new.expect_holds(expected)
