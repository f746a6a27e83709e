#!/usr/bin/env python3
# A file that's in many packs and under many notices mustn't cost one number times the other. So its
# history is timed against one of the same size, whose notices are about another file.
import os
import subprocess

COUNT = 80_000
MOST_TIMES_SLOWER = 5


def line(day, kind, fields):
    return f'{{"date":"2026-03-{day:02}","type":"{kind}",{fields}}}\n'


def upload(day, uploader, pack, file):
    return line(day, "upload", f'"uploader":"{uploader}","pack":"{pack}","name":"x","hash":"{file}"')


def history(noticed):
    for n in range(COUNT):
        yield line(2, "notice", f'"id":"n{n}","claimant":"Studio","files":["{noticed}"]')
    for n in range(COUNT):
        yield upload(20, "ann", f"p{n}", "aa")


def cpu_seconds(lines):
    with open("history.jsonl", "w") as file:
        file.writelines(lines)
    command = [os.environ["PROGRAM"], "policy.json", "history.jsonl", "--on", "2026-03-21"]
    before = os.times()
    subprocess.run(command, check=True, stdout=subprocess.DEVNULL, timeout=120)
    after = os.times()
    return after.children_user + after.children_system - before.children_user - before.children_system


with open("policy.json", "w") as policy:
    policy.write('{"waiting_days":10,"counting":"calendar_days","strike_limit":3}')

crowded, apart = cpu_seconds(history("aa")), cpu_seconds(history("bb"))
assert crowded < MOST_TIMES_SLOWER * apart, f"{crowded:.2f} s against {apart:.2f} s"
