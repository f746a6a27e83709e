# Takedowns and Counter Notices

This library and its small command help a fan archive to handle copyright complaints. You give it
your policy and your history of uploads, notices and replies. It tells you which files and download
packs must be hidden, why, when they may return, and which uploaders carry strikes.

A *claim* is one notice's complaint about one file. A file is hidden while any claim against it is
open, and a pack is hidden while it holds a hidden file.

## Running it

Build the command, and give it a policy, a history and a day:

    stet build
    tmp/main example/policy.json example/history.jsonl --on 2026-03-10

That prints [example/report.txt](example/report.txt), which begins:

    As of 2026-03-10

    Hidden files:
      9f2a: returns on 2026-03-18
        notice N1 from Moth Games: countered, to end on 2026-03-18
        in hd-art as title.png
        in essentials as splash.png

With `--json` it prints [example/report.json](example/report.json). The report is for the end of the
`--on` day, which is today in UTC by default. Without a history file, it reads standard input.

The command exits with 1, and prints no report, if the policy or the history has a mistake or the
history has no events. It exits with 2 if an option is wrong, a file can't be read or the report
can't be written. Read [Limits](#limits) before you act on a report.

## The policy

| Field | Meaning |
|-|-|
| `waiting_days` | A claimant has this long to go to court. The count starts the day after a counter notice, and the claim ends the day after the count does. |
| `counting` | The wait is in `business_days` (Monday to Friday) or `calendar_days`. |
| `holidays` | These dates aren't business days. The field is optional. |
| `strike_limit` | An uploader with this many strikes is `suspended`. With fewer they're `warned`, and with none they're `clear`. |
| `restoration_removes_strike` | If this optional field is true, a strike lasts only while a claim that earned it is open. |

## The history

Each line is a JSON object with a `date` and a `type`, in order of date, as in
[example/history.jsonl](example/history.jsonl). A file is known by the hash of its contents, in
hexadecimal of either case. A field marked ? is optional, and leaving out `files` means all of the
notice's files.

| `type` | Fields | Effect |
|-|-|-|
| `upload` | `uploader`, `pack`, `name`, `hash`, `replace`? | It puts a file in a pack. A pack's first uploader is its *owner*. |
| `notice` | `id`, `claimant`, `files` | It opens a claim against each hash in `files`. |
| `counter_notice` | `notice`, `uploader`, `files` | It starts the wait on unanswered claims, if the sender has ever uploaded the file. |
| `withdrawal` | `notice`, `claimant`, `files`? | It ends claims for good, if the sender is the claimant. |
| `suit` | `notice`, `files`? | It holds claims open until a dismissal or a withdrawal, even those that had ended, unless they were withdrawn. |
| `judgment` | `notice`, `files`? | It does the same, and marks the claims as upheld by a court. |
| `dismissal` | `notice`, `files`? | It ends claims that are in court. It ends an upheld claim only if `files` lists its file, as after an appeal. |
| `removal` | `uploader`, `pack`, `hash`?, `name`? | It takes the sender's matching uploads out of a pack, or everyone's if the sender owns it. |
| `staff_removal` | `pack`, `hash`?, `name`? | It takes everyone's matching uploads out of a pack. |

An upload *stands* until it's taken out. A removal matches the uploads that fit all of the `hash`
and `name` that it gives, so with neither it matches the whole pack. An upload with
`"replace": true` first takes out what its sender's removal by that name would.

An upload *counts* under a claim if it stood at the notice's line, or came while the claim was open.
Someone carries a notice's *strike* if an upload of theirs counts under one of its claims that isn't
withdrawn.

A reply from the wrong sender or at the wrong stage is listed in the report as having no effect, and
so is a removal that takes nothing out. A *mistake*, such as a date out of order or an unknown
notice, stops the report, and the message gives its line. [NOTES.md](NOTES.md) lists the mistakes
and the rules for odd cases.

## The library

The library reads no files and no clock, and [takedowns.stet](takedowns.stet) lists what it offers.
Add it to another project with `stet add DIR fans/takedowns`, where DIR is this folder:

```stet
import fans/takedowns { Archive, Event, Policy, Report }
import time { Date }

pub fn replay(take policy: Policy, events: [Event], today: Date) -> Report {
  var archive = Archive.new(policy)
  for event in events { archive.record(event) }  // Fails with a takedowns.Mistake.
  archive.advance_to(today)  // So does this, if an event was later than today.
  Report.of(archive)
}
```

`takedowns.report_on` replays JSON Lines, as the command does, but it allows an empty history. For
single answers there are `archive.is_file_hidden`, `archive.is_pack_hidden`,
`takedowns.file_visibility`, `takedowns.pack_visibility` and `takedowns.strikes_by_uploader`.
`archive.packs[pack]` has a pack's `owner`, and its `files()` and `named_files()` list what it
holds. Make a hash with `Hash.read`.

## Limits

### Before you act on a report

- **A history that's cut between two lines can't be noticed.** Its report may show a claimed file,
  so check that the export succeeded.
- **Rebuild a revised pack's download before you show it.** A pack may be shown as soon as a claimed
  file is taken out or replaced, but a download that was built earlier still has that file.
- **Only the pack's owner replaces other people's uploads.** Anyone else's new file stands beside
  the rest, which still hide the pack if they're claimed.
- A changed policy is applied to the whole past, so a longer wait can strike an upload that was
  clear.
- The same complaint under a new `id` is another strike.
- Anyone can hide a pack by adding a claimed file to it, until that is taken out. Having uploaded
  the file, they can also counter, and that wait ends the claim in every pack.
- A claim follows a file only by its hash. List each file inside a zip or a nested pack as an
  upload, and use one hash function throughout, since another of the same length can't be noticed.
- An archive outside UTC should pass its own date, or a file may return some hours early or late.
- The text report quotes a name that begins or ends with a space, but marks no other look-alike,
  such as one with a no-break space, a letter from another alphabet or quotes of its own. The JSON
  report gives every name exactly.

### If you call the library

- **`is_file_hidden` and `file_visibility` can fail.** They give `wrong_hash_length` for a hash of
  another length than the archive's. Don't show that file.
- An empty pack isn't hidden, so ask `archive.is_pack_empty` too.
- If you read events yourself, use `json.decode_strict`, since `json.decode` turns a misspelled
  `files` into a withdrawal of the whole notice.
- Building a blank name, a hash that isn't hexadecimal, an empty list of files or a strike limit
  below 1 causes a panic. The JSON readers refuse those.

### Time and memory

- A history of 160,000 events (40 MB) takes under a second and about 250 MB.
- `strikes_by_uploader` goes through the whole archive, and `pack_visibility` through all that a
  pack has ever held, so asking after every upload is slow.
- A reply with no effect is listed for each of its files. So 2,000 repeated suits on a notice of
  2,000 files make a report of over 200 MB, and take over 1 GB of memory.
- A strike is found again for each reopening in which it's earned again. So 1,000 claims that each
  reopen 80 times for the same 1,000 uploaders take about three seconds.

## What's proved

The proofs start from a history's events and end at its `Report`. They don't rule out a panic, a
call that never ends, or running out of memory. `stet prove --thorough` checks them.

- **The history.** A report comes from every event up to the end of its day, and from none after it.
  The replay fails exactly when a line has a mistake, and gives the first such line. A refused event
  changes nothing.
- **Claims.** Notices and replies do what the table above says, and an event changes no claim but
  those that it names. A claim ends only by its claimant's withdrawal, by a dismissal while it's
  before a court, or when the whole wait has passed after an uploader's counter notice. The claimant
  can always withdraw a whole notice, given a date in order, and a withdrawn claim never reopens.
- **Waits.** A claim has at most one wait, which holds exactly the policy's number of counted days.
  The claim ends the very next day, even if that's a weekend or a holiday.
- **Packs.** Uploads, replacements and removals change just what "The history" says. Only a pack's
  owner or the staff can take out another person's upload. Taking a file out or replacing it changes
  no claim and removes no strike.
- **What is hidden.** The report hides exactly the files with an open claim and the packs that hold
  them, however often a file has left and come back. Every other pack is shown, or listed as empty.
  No open claim or copy of a hidden file is missing or made up.
- **Return days.** If nothing more happens, a file or a pack returns on exactly its return day, and
  without one it stays hidden. Only a notice, a suit or a judgment can delay a file's return, and
  only those or an upload to it can delay a pack's.
- **Strikes.** Each uploader is listed once, with exactly the strikes that the history and the
  policy give them, and no notice twice. Their status follows from the policy's limit.
- **Single answers.** They follow the same rules as the report, apart from what's only tested below.
  A question about a file fails exactly when its hash has another length than the archive's.

## What's only tested

- The JSON readers are only tested, including that a hash means the same in either case. So are the
  wording of mistakes, the printed report, and the command's options and exit codes.
- It's only tested which replies and removals are listed as having no effect, and why.
- It's only tested that the report's lists are in order, and repeat no file, pack, claim or copy.
- It's only tested that `file_visibility` and `pack_visibility` say `shown`, rather than
  `hidden_until` a day that has come, and that a refused question gets an upload's mistake.
- It's only tested that takedowns.stet passes its calls on to the proved functions.

`stet test --thorough --scripts` runs the tests. Besides examples, they compare reports on random
histories with a day-by-day model. They also check that a file with 80,000 uploads and notices, or a
pack with 80,000 removals or replacements, isn't much slower than its size calls for.
