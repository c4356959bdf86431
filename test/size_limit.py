#!/usr/bin/env python3
# Moves a large mailbox over real sockets with the new provider's limit, and then catches up with a
# limit so low that most of the moved mail is over it.
# COPIES sets the mailbox's size.
import os
import random
import re

import servers

rng = random.Random(1)
copies = int(os.environ.get("COPIES", 4_000))
old, new = servers.Old(), servers.New()
folders = [old.add_folder(f"Client{i}") for i in range(100)]
messages = [rng.randbytes(rng.randrange(4000)) for _ in range(copies)]
for _ in range(copies):
    old.add(rng.choice(folders), rng.choice(messages))
provider_limit = 25 << 20
for size in [provider_limit, provider_limit + 1]:
    old.add(folders[0], rng.randbytes(size))
settings = servers.settings(old, new)


def move_and_check(limit):
    had = set(new.contents.values())
    run = servers.timed_run(f"With a limit of {limit}", settings, "--max-size", str(limit))

    moved, left_behind = {}, []
    for folder, [name] in old.paths.items():
        moved[name] = set()
        for id, (contents, _) in old.messages[folder].items():
            if len(contents) <= limit or contents in had:
                moved[name].add(contents)
            else:
                left_behind.append((id, name, str(len(contents))))

    new.expect_holds(moved)
    notice = r"message (\d+) of (\w+), dated 2026-11-05T08:30:00.000Z, (\d+) bytes"
    assert re.findall(notice, run.stderr) == left_behind
    count = "1 copy" if len(left_behind) == 1 else f"{len(left_behind)} copies"
    assert run.stdout.endswith(f"\nFinished, apart from {count} over the size limit.\n")
    assert run.returncode == 4


move_and_check(provider_limit)

for folder in folders[1:11]:
    for message in list(old.messages[folder]):
        old.remove(folder, message)
for _ in range(copies // 2):
    old.add(rng.choice(folders), rng.randbytes(rng.randrange(4000)))
move_and_check(1000)
