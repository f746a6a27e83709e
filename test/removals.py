#!/usr/bin/env python3
# Taking 80,000 files out of one pack mustn't cost its uploads times its removals, however they're
# named, and whoever asks. Nor must replacing them. So each history is timed against one with as many
# lines, all plain uploads.
from harness import as_lines, event, run_json, write_history, write_policy

COUNT = 80_000
MOST_TIMES_SLOWER = 5
EACH = range(COUNT)


def upload(n, **fields):
    return event(2, "upload", uploader="bob", pack="art", name=f"f{n}", hash=f"{n:064x}") | fields


def removal(sender, of={}, by=()):
    who = event(2, "removal", uploader=sender) if sender else event(2, "staff_removal")
    return who | dict(pack="art") | {part: of[part] for part in by}


def notice(n):
    return event(2, "notice", id=f"n{n}", claimant="Studio", files=[FILE])


FILE = upload(0)["hash"]
FIRST = upload(COUNT, uploader="ann")  # Ann owns the pack, and this file of hers stays in it.


def one_at_a_time(sender, by, **shared):
    uploads = [upload(n, **shared) for n in EACH]
    return uploads + [removal(sender, each, by) for each in uploads]


# Each gives a history, how many of its removals have no effect, and how many strikes it leaves.
def cases():
    yield "the owner, by hash", one_at_a_time("ann", ["hash"]), 0, 0
    yield "the staff, by name", one_at_a_time(None, ["name"], hash=FILE), 0, 0
    yield "their uploader, by both", one_at_a_time("bob", ["hash", "name"], name="x"), 0, 0
    yield "a stranger", one_at_a_time("eve", ["hash"]), COUNT, 0
    yield "a stranger, all of it", one_at_a_time("eve", []), COUNT, 0
    yield "the same file again", one_at_a_time("ann", ["hash"], hash=FILE), COUNT - 1, 0
    yield "in and out", [each for n in EACH for each in (upload(n), removal("bob"))], 0, 0

    crowd = [upload(0, uploader=f"fan{n}") for n in EACH] + [removal(f"fan{n}") for n in EACH]
    yield "a crowd that left before the notices", crowd + [notice(n) for n in EACH], 0, 0

    visits = [each for n in EACH for each in (upload(0, uploader=f"fan{n}"), removal(f"fan{n}"))]
    yield "notices after many visits", visits + [upload(0)] + [notice(n) for n in EACH], 0, COUNT

    # Only the first version is noticed, so there's a strike unless that has been replaced.
    def versions(sender):
        return [upload(n, uploader=sender(n), name="x", replace=True) for n in EACH]

    yield "the owner replaces one name", versions(lambda n: "ann") + [notice(0)], 0, 0
    yield "its uploader replaces it", versions(lambda n: "bob") + [notice(0)], 0, 0
    strangers = versions(lambda n: f"fan{n}")
    yield "strangers can't replace each other's", strangers + [notice(0)], 0, 1
    yield "but the owner can", strangers + versions(lambda n: "ann") + [notice(0)], 0, 0

    between = [each for n in EACH for each in (upload(0, replace=True), notice(n))]
    yield "the same file replaced between notices", between, 0, COUNT


# Returns the report, and the CPU time for each event.
def replay(events):
    write_history(as_lines([FIRST] + events))
    report, seconds = run_json(2)
    return report, seconds / len(events)


write_policy()
_, upload_time = replay([upload(n) for n in range(2 * COUNT)])
for name, events, ignored, strikes in cases():
    report, line_time = replay(events)
    print(f"{name}: {line_time / upload_time:.1f} times as long")
    assert len(report.get("ignored_removals", [])) == ignored, name
    assert sum(len(each["strikes"]) for each in report["uploaders"]) == strikes, name
    assert line_time <= MOST_TIMES_SLOWER * upload_time, name
