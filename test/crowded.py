#!/usr/bin/env python3
# A file with many uploads and many notices mustn't cost one number times the other. So its history
# is timed against one of the same size, whose notices are about another file.
from functools import partial

from harness import as_lines, event, run, write_history, write_policy

COUNT = 80_000
MOST_TIMES_SLOWER = 5
SENDERS = {"counter_notice": dict(uploader="ann"), "withdrawal": dict(claimant="Studio")}

# Open claims strike every uploader, so with many of both, the report itself is that large.
ENDINGS = [["withdrawal"], ["counter_notice"], ["suit", "dismissal"]]
CASES = [([], "packs")] + [(ending, crowd) for ending in ENDINGS for crowd in ["packs", "uploaders"]]


def upload(day, uploader, pack, file):
    return event(day, "upload", uploader=uploader, pack=pack, name="x", hash=file)


def notice(n, file):
    return event(2, "notice", id=f"n{n}", claimant="Studio", files=[file])


def history(noticed, replies, crowd):
    yield upload(1, "ann", "art", noticed)
    for n in range(COUNT):
        yield notice(n, noticed)
        for reply in replies:
            yield event(2, reply, **SENDERS.get(reply, {}), notice=f"n{n}", files=[noticed])
    for n in range(COUNT):
        yield upload(20, f"fan{n}", "art", "aa") if crowd == "uploaders" else upload(20, "ann", f"p{n}", "aa")


# Ann's repeated uploads count under every claim, and a crowd's, made before it reopened, under none.
def reopened(noticed):
    yield from history(noticed, ["suit", "dismissal"], "uploaders")
    for n in range(COUNT):
        yield event(20, "suit", notice=f"n{n}")
        yield upload(20, "ann", "art", "aa")


# Each notice comes between two uploads, so no two claims have the same uploads before them.
def interleaved(noticed):
    for n in range(COUNT):
        yield upload(2, f"fan{n % 2}", "art", "aa")
        yield notice(n, noticed)
        yield event(2, "suit", notice=f"n{n}")
        yield event(2, "dismissal", notice=f"n{n}")


# One claim ends and reopens between every two uploads.
def flickering(noticed):
    yield notice(0, noticed)
    for n in range(COUNT):
        yield event(2, "dismissal" if n % 2 else "suit", notice="n0")
        yield upload(2, f"fan{n}", "art", "aa")


# The claims would strike a whole crowd, but are withdrawn after they have ended and reopened.
def abandoned(noticed):
    for n in range(COUNT):
        yield upload(1, f"fan{n}", "art", "aa")
    yield from history(noticed, ["suit", "dismissal", "suit", "withdrawal"], "packs")


def cpu_seconds(lines):
    write_history(lines)
    _, seconds = run(21)
    return seconds


write_policy()
histories = {f"{crowd} after {replies}": partial(history, replies=replies, crowd=crowd) for replies, crowd in CASES}
histories |= {each.__name__: each for each in [reopened, interleaved, flickering, abandoned]}

too_slow = []
for name, events in histories.items():
    lines = as_lines(events("NOTICED"))
    crowded, apart = (cpu_seconds(lines.replace("NOTICED", noticed)) for noticed in ["aa", "bb"])
    if crowded > MOST_TIMES_SLOWER * apart:
        too_slow.append(f"{name}: {crowded:.1f} s against {apart:.1f} s")
assert not too_slow, "\n".join(too_slow)
