#!/usr/bin/env python3
# A file with many uploads and many notices mustn't cost one number times the other. So its history
# is timed against one of the same size, whose notices are about another file.
import os
import subprocess
from functools import partial

COUNT = 80_000
MOST_TIMES_SLOWER = 5
SENDERS = {"counter_notice": '"uploader":"ann",', "withdrawal": '"claimant":"Studio",'}

# Open claims strike every uploader, so with many of both, the report itself is that large.
ENDINGS = [["withdrawal"], ["counter_notice"], ["suit", "dismissal"]]
CASES = [([], "packs")] + [(ending, crowd) for ending in ENDINGS for crowd in ["packs", "uploaders"]]


def line(day, kind, fields):
    return f'{{"date":"2026-03-{day:02}","type":"{kind}",{fields}}}\n'


def upload(day, uploader, pack, file):
    return line(day, "upload", f'"uploader":"{uploader}","pack":"{pack}","name":"x","hash":"{file}"')


def history(noticed, replies, crowd):
    yield upload(1, "ann", "art", noticed)
    for n in range(COUNT):
        yield line(2, "notice", f'"id":"n{n}","claimant":"Studio","files":["{noticed}"]')
        for reply in replies:
            yield line(2, reply, f'{SENDERS.get(reply, "")}"notice":"n{n}","files":["{noticed}"]')
    for n in range(COUNT):
        yield upload(20, f"fan{n}", "art", "aa") if crowd == "uploaders" else upload(20, "ann", f"p{n}", "aa")


# Ann's repeated uploads count under every claim, and a crowd's, made before it reopened, under none.
def reopened(noticed):
    yield from history(noticed, ["suit", "dismissal"], "uploaders")
    for n in range(COUNT):
        yield line(20, "suit", f'"notice":"n{n}"')
        yield upload(20, "ann", "art", "aa")


# Each notice comes between two uploads, so no two claims have the same uploads before them.
def interleaved(noticed):
    for n in range(COUNT):
        yield upload(2, f"fan{n % 2}", "art", "aa")
        yield line(2, "notice", f'"id":"n{n}","claimant":"Studio","files":["{noticed}"]')
        yield line(2, "suit", f'"notice":"n{n}"')
        yield line(2, "dismissal", f'"notice":"n{n}"')


# One claim ends and reopens between every two uploads.
def flickering(noticed):
    yield line(2, "notice", f'"id":"n0","claimant":"Studio","files":["{noticed}"]')
    for n in range(COUNT):
        yield line(2, "dismissal" if n % 2 else "suit", '"notice":"n0"')
        yield upload(2, f"fan{n}", "art", "aa")


# The claims would strike a whole crowd, but are withdrawn after they have ended and reopened.
def abandoned(noticed):
    for n in range(COUNT):
        yield upload(1, f"fan{n}", "art", "aa")
    yield from history(noticed, ["suit", "dismissal", "suit", "withdrawal"], "packs")


def cpu_seconds(lines):
    with open("history.jsonl", "w") as file:
        file.writelines(lines)
    command = [os.environ["PROGRAM"], "policy.json", "history.jsonl", "--on", "2026-03-21"]
    before = os.times()
    subprocess.run(command, check=True, stdout=subprocess.DEVNULL, timeout=120)
    after = os.times()
    return after.children_user + after.children_system - before.children_user - before.children_system


with open("policy.json", "w") as policy:
    policy.write('{"waiting_days":10,"counting":"calendar_days","strike_limit":3}')

histories = {f"{crowd} after {replies}": partial(history, replies=replies, crowd=crowd) for replies, crowd in CASES}
histories |= {each.__name__: each for each in [reopened, interleaved, flickering, abandoned]}

too_slow = []
for name, lines in histories.items():
    crowded, apart = (cpu_seconds(lines(noticed)) for noticed in ["aa", "bb"])
    if crowded > MOST_TIMES_SLOWER * apart:
        too_slow.append(f"{name}: {crowded:.1f} s against {apart:.1f} s")
assert not too_slow, "\n".join(too_slow)
