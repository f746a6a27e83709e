# Writes a policy and a history, and runs the built program on them, for the scripts beside it.
# Days are in March 2026.
import json
import os
import subprocess
from functools import cache


def write_policy(strike_limit=3):
    with open("policy.json", "w") as file:
        json.dump(dict(waiting_days=10, counting="calendar_days", strike_limit=strike_limit), file)


@cache
def date(day):
    return f"2026-03-{day:02}"


def event(day, kind, **fields):
    return {"date": date(day), "type": kind, **fields}


# Encoding the events as one list is much faster than one at a time. No event holds another object, so
# the list can be cut into lines wherever one object follows another.
def as_lines(events):
    encoded = json.dumps(list(events), separators=(",", ":"), check_circular=False)
    return encoded[1:-1].replace("},{", "}\n{") + "\n"


def write_history(lines):
    with open("history.jsonl", "w") as file:
        file.write(lines)


def cpu_seconds_so_far():
    times = os.times()
    return times.children_user + times.children_system


# Returns the report on that day as it was printed, and the CPU time that it took in seconds.
def run(day, *options):
    command = [os.environ["PROGRAM"], "policy.json", "history.jsonl", "--on", date(day), *options]
    before = cpu_seconds_so_far()
    output = subprocess.run(command, check=True, stdout=subprocess.PIPE, timeout=120).stdout
    return output, cpu_seconds_so_far() - before


# The same, with the report read from JSON.
def run_json(day):
    output, seconds = run(day, "--json")
    return json.loads(output), seconds
