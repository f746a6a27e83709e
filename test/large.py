#!/usr/bin/env python3
# Replays a large history through the built program: 20,000 packs that all hold one file, one notice
# that names 100,000 files, and 20,000 smaller notices with a reply to each.
import json
import os
import subprocess

PACKS, FILES_PER_PACK, UPLOADERS = 20_000, 5, 2_000
SHARED = "f" * 64


def files_of(pack):
    return [f"{pack * FILES_PER_PACK + n:064x}" for n in range(FILES_PER_PACK)]


def uploader_of(pack):
    return f"fan{pack % UPLOADERS}"


def events():
    for pack in range(PACKS):
        for name, file in enumerate(files_of(pack) + [SHARED]):
            yield 1, "upload", dict(uploader=uploader_of(pack), pack=f"p{pack}", name=str(name), hash=file)

    everything = [file for pack in range(PACKS) for file in files_of(pack)]
    yield 2, "notice", dict(id="all", claimant="Studio", files=everything + [SHARED])
    for pack in range(PACKS):
        yield 2, "notice", dict(id=f"n{pack}", claimant="Label", files=files_of(pack))
    for pack in range(PACKS):
        if pack % 2 == 0:
            yield 3, "counter_notice", dict(notice=f"n{pack}", uploader=uploader_of(pack), files=files_of(pack))
        else:
            yield 3, "suit", dict(notice=f"n{pack}")
    yield 5, "withdrawal", dict(notice="all", claimant="Studio")


def report_on(day):
    command = [os.environ["PROGRAM"], "policy.json", "history.jsonl", "--json", "--on", day]
    return json.loads(subprocess.run(command, check=True, stdout=subprocess.PIPE, timeout=120).stdout)


with open("policy.json", "w") as policy:
    json.dump(dict(waiting_days=10, counting="calendar_days", strike_limit=11), policy)
with open("history.jsonl", "w") as history:
    for day, kind, fields in events():
        print(json.dumps(dict(date=f"2026-03-{day:02}", type=kind, **fields)), file=history)

during = report_on("2026-03-04")
assert len(during["hidden_files"]) == PACKS * FILES_PER_PACK + 1
assert len(during["hidden_packs"]) == PACKS
assert [(u["status"], len(u["strikes"])) for u in during["uploaders"]] == [("suspended", 11)] * UPLOADERS

after = report_on("2026-03-14")
assert after["shown_packs"] == [f"p{pack}" for pack in range(0, PACKS, 2)]
assert [(u["status"], len(u["strikes"])) for u in after["uploaders"]] == [("warned", 10)] * UPLOADERS
