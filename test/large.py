#!/usr/bin/env python3
# Replays a large history through the built program: 20,000 packs that all hold one file, one notice
# that names 100,000 files, and 20,000 smaller notices with a reply to each.
from harness import as_lines, event, run_json, write_history, write_policy

PACKS, FILES_PER_PACK, UPLOADERS = 20_000, 5, 2_000
SHARED = "f" * 64


def files_of(pack):
    return [f"{pack * FILES_PER_PACK + n:064x}" for n in range(FILES_PER_PACK)]


def uploader_of(pack):
    return f"fan{pack % UPLOADERS}"


def events():
    for pack in range(PACKS):
        for name, file in enumerate(files_of(pack) + [SHARED]):
            yield event(1, "upload", uploader=uploader_of(pack), pack=f"p{pack}", name=str(name), hash=file)

    everything = [file for pack in range(PACKS) for file in files_of(pack)]
    yield event(2, "notice", id="all", claimant="Studio", files=everything + [SHARED])
    for pack in range(PACKS):
        yield event(2, "notice", id=f"n{pack}", claimant="Label", files=files_of(pack))
    for pack in range(PACKS):
        if pack % 2 == 0:
            yield event(3, "counter_notice", notice=f"n{pack}", uploader=uploader_of(pack), files=files_of(pack))
        else:
            yield event(3, "suit", notice=f"n{pack}")
    yield event(5, "withdrawal", notice="all", claimant="Studio")


write_policy(strike_limit=11)
write_history(as_lines(events()))

during, _ = run_json(4)
assert len(during["hidden_files"]) == PACKS * FILES_PER_PACK + 1
assert len(during["hidden_packs"]) == PACKS
assert [(u["status"], len(u["strikes"])) for u in during["uploaders"]] == [("suspended", 11)] * UPLOADERS

after, _ = run_json(14)
assert after["shown_packs"] == [f"p{pack}" for pack in range(0, PACKS, 2)]
assert [(u["status"], len(u["strikes"])) for u in after["uploaders"]] == [("warned", 10)] * UPLOADERS
