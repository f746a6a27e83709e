#!/usr/bin/env python3
# A file with many uploads and many notices mustn't cost one number times the other. So its history
# is timed against one of the same size, whose notices are about another file.
import os
import subprocess

COUNT = 80_000
MOST_TIMES_SLOWER = 5
SENDERS = {"counter_notice": '"uploader":"ann",', "withdrawal": '"claimant":"Studio",'}

# Open claims strike every uploader, so with many of both, the report itself is that large.
ENDINGS = [["withdrawal"], ["counter_notice"], ["suit", "dismissal"]]
CASES = [([], "packs")] + [(ending, crowd) for ending in ENDINGS for crowd in ["packs", "uploaders"]]


def line(day, kind, fields):
    return f'{{"date":"2026-03-{day:02}","type":"{kind}",{fields}}}\n'


def upload(day, uploader, pack, file):
    return line(day, "upload", f'"uploader":"{uploader}","pack":"{pack}","name":"x","hash":"{file}"')


def history(noticed, replies, crowd):
    yield upload(1, "ann", "art", noticed)
    for n in range(COUNT):
        yield line(2, "notice", f'"id":"n{n}","claimant":"Studio","files":["{noticed}"]')
        for reply in replies:
            yield line(2, reply, f'{SENDERS.get(reply, "")}"notice":"n{n}","files":["{noticed}"]')
    for n in range(COUNT):
        yield upload(20, f"fan{n}", "art", "aa") if crowd == "uploaders" else upload(20, "ann", f"p{n}", "aa")


def cpu_seconds(lines):
    with open("history.jsonl", "w") as file:
        file.writelines(lines)
    command = [os.environ["PROGRAM"], "policy.json", "history.jsonl", "--on", "2026-03-21"]
    before = os.times()
    subprocess.run(command, check=True, stdout=subprocess.DEVNULL, timeout=120)
    after = os.times()
    return after.children_user + after.children_system - before.children_user - before.children_system


with open("policy.json", "w") as policy:
    policy.write('{"waiting_days":10,"counting":"calendar_days","strike_limit":3}')

too_slow = []
for replies, crowd in CASES:
    crowded, apart = (cpu_seconds(history(noticed, replies, crowd)) for noticed in ["aa", "bb"])
    if crowded > MOST_TIMES_SLOWER * apart:
        too_slow.append(f"{crowd} after {replies}: {crowded:.1f} s against {apart:.1f} s")
assert not too_slow, "\n".join(too_slow)
