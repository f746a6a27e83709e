# Takedowns and Counter Notices

A library, and a small command, that replays a fan archive's uploads, copyright notices, counter
notices, withdrawals and court filings, and the files that people replace or take out of packs. It
lists what is hidden, why, when it may return, and each uploader's standing. NOTES.md has the
decisions that the brief left open.

    stet build
    tmp/main example/policy.json example/history.jsonl --on 2026-03-10

That prints [example/report.txt](example/report.txt), or with `--json`,
[example/report.json](example/report.json), where a `return_day` is left out if there's none yet.
The report is for the end of the `--on` day, which is today in UTC by default. An archive in another
time zone should pass its own date, or a file may return some hours early or late. Without a history
file, it reads standard input.

The text report puts a name that begins or ends with a space (U+0020) between double quotes, with
nothing escaped. Other look-alike names aren't marked, such as one with a no-break space, a letter
from another alphabet or quotes of its own. The JSON report gives every name exactly.

It exits with 1 for a mistake in the policy or the history, or for a history that's empty or only
blank lines, and prints no report. One whose events are all after the `--on` day gets a report. It
exits with 2 if an option is wrong, or a file can't be read or the report written.

**A history that's cut between two lines can't be noticed.** Its report leaves out the lost events,
and so may show a claimed file. Check that the export succeeded before you act on a report.

## The policy

| Field | Meaning |
|-|-|
| `waiting_days` | How long a claimant has to go to court. The count starts the day after a counter notice, and the claim ends the day after the count does. |
| `counting` | `business_days` (Monday to Friday) or `calendar_days` |
| `holidays` | Optional dates that aren't business days |
| `strike_limit` | An uploader with this many strikes is `suspended`. With fewer they're `warned`, and with none `clear`. |
| `restoration_removes_strike` | Optional. If true, a finished wait or a dismissal removes a strike, as a withdrawal does. |

## The history

Each line is a JSON object with a `date` and a `type`, in order of date. A file is known by the hash
of its contents, in hexadecimal of either case. A *claim* is one notice's complaint about one file.
A file is hidden while any claim against it is open, and a pack while it holds a hidden file.

| `type` | Fields | Effect |
|-|-|-|
| `upload` | `uploader`, `pack`, `name`, `hash`, `replace`? | Puts a file in a pack. With `"replace": true`, it takes the old version's place, as "Replacing a file" says. |
| `notice` | `id`, `claimant`, `files` | Opens a claim against each hash in `files`, and gives their uploaders one strike each, as "Strikes" says. |
| `counter_notice` | `notice`, `uploader`, `files` | Starts the wait on unanswered claims, if the sender uploaded the file. |
| `withdrawal` | `notice`, `claimant`, `files`? | Ends claims for good, if the sender is the claimant. A strike goes once all of the notice's claims that earned it are withdrawn. |
| `suit` | `notice`, `files`? | Stops the wait, and holds claims open until a dismissal or a withdrawal. |
| `judgment` | `notice`, `files`? | The same, for a ruling in the claimant's favor. |
| `dismissal` | `notice`, `files`? | Ends claims that are in court. It ends an upheld claim only if `files` lists its file, as after an appeal. |
| `removal` | `uploader`, `pack`, `hash`?, `name`? | Takes the sender's matching uploads out of a pack, or everyone's if the sender owns it. |
| `staff_removal` | `pack`, `hash`?, `name`? | Takes everyone's matching uploads out of a pack. |

Leaving out `files`? means all of the notice's files. A reply from the wrong sender, or at the wrong
stage, is listed in the report as having no effect. It's listed for each file, so the report grows
as such replies times their files: 2,000 repeated suits on a notice of 2,000 files make a report of
over 200 MB, and take over 1 GB of memory.

A counter notice or a withdrawal may list a file that its notice didn't name, even by a hash of
another length. That file is listed once as having no effect, with `not_in_notice` before any other
reason, and the reply's other files are handled as usual.

A date out of order, a repeated or unknown notice, a file in a suit, a judgment or a dismissal that
its notice didn't name, a removal from a pack that no earlier upload named, a hash in an upload, a
notice or a removal of another length than the history's first, a `replace` that isn't an upload's
`true` or `false`, or an unknown, repeated or null field is a mistake, even after the `--on` day.
The message gives the line's number. It names an unknown or repeated field, as it does for the
policy.

## Removals

**Rebuild a revised pack's download before you show it.** The report may list a pack as shown as
soon as a claimed file is taken out or replaced, but a download that was built earlier still has
that file.

An upload *stands* until a removal or a replacement takes it out, and a pack holds a file under a
name while any upload of it there under that name stands. A removal matches the pack's uploads that
fit all of the `hash` and `name` that it gives, so with neither it matches the whole pack. A pack's
owner is its first uploader. A removal changes no claim.

A pack that holds nothing is listed only under `Empty packs` (`empty_packs`). A removal that took
nothing out is listed under `Removals with no effect` (`ignored_removals`), because nothing in the
pack matches (`nothing_matches`) or only other people's uploads do (`not_theirs`). The report leaves
out either list when it's empty.

## Replacing a file

An upload with `"replace": true` first takes out the uploads that stand in its pack under exactly
its name, and is then an ordinary upload. Copies under other names or in other packs stay. With
nothing to replace it's a plain upload, and it's never listed as a removal with no effect.

**Only the pack's owner replaces other people's uploads.** As with a removal, anyone else takes out
just their own. Their new file stands beside the rest, which hide the pack if they're claimed.

## Strikes

An upload *counts* under a claim if it stood at the notice's line, or came while the claim was open.
Taking it out afterward changes nothing. One made while the claim had ended never counts, even if a
suit or a judgment reopens it. Every upload is judged, even a repeat into the same pack under the
same name. Each claim is judged alone, so a later notice strikes everyone whose upload still stands.

Someone carries a notice's strike if an upload of theirs counts under one of its claims that isn't
withdrawn. With `restoration_removes_strike`, that claim must also be open on the report's day.

## The library

The library reads no files and no clock, and [takedowns.stet](takedowns.stet) lists what it offers.
Add it to another project with `stet add DIR fans/takedowns`, where DIR is this folder:

```stet
import fans/takedowns { Archive, Event, Policy, Report }
import time { Date }

pub fn replay(take policy: Policy, events: [Event], today: Date) -> Report {
  var archive = Archive.new(policy)
  for event in events { archive.record(event) }  // Fails with a takedowns.Mistake.
  archive.advance_to(today)  // So does this, if an event was later than today.
  Report.of(archive)
}
```

`takedowns.report_on` replays JSON Lines, as the command does, but it allows an empty history.

For single answers there are `archive.is_file_hidden`, `archive.is_pack_hidden`,
`takedowns.file_visibility`, `takedowns.pack_visibility` and `takedowns.strikes_by_uploader`. An
empty pack isn't hidden, so ask `archive.is_pack_empty` too. `archive.packs[pack]` has a pack's
`owner`, and its `files()` and `named_files()` list what it holds now. Make a hash with `Hash.read`.
To replace a file, give its `Upload` `replace: true`, which is false if it's left out.
src/proved.stet and src/plain_replay.stet are only there for the proofs.

**`is_file_hidden` and `file_visibility` can fail.** For a hash of another length than the
archive's, they give the `Mistake` that an upload of it would get, `wrong_hash_length`. Don't show
that file.

## What's proved

The proofs start from a history's events and end at its `Report`. Reading the JSON and printing the
report are only tested. The proofs don't rule out a panic, a call that never ends, or running out of
memory.

**Replaying a history**

- `history.report_on` gives the report for the end of the day that it's asked for, from every event
  up to then and none after. It fails exactly when a line has a mistake, and gives the number of the
  first such line.
- `Archive.record` refuses just the mistakes listed under "The history", and a counter notice whose
  wait would run past the year 9999. A refused event changes nothing.
- An upload adds its own pack, file, name and uploader, and nothing else. It stands until a removal
  or a replacement takes it out, as "Removals", "Replacing a file" and the table above say. Nothing
  changes a pack's owner, or the day of an uploader's first upload of a file. An upload changes no
  claim.
- Only a pack's owner or the staff can take out another person's upload, and a removal takes nothing
  out of another pack. It changes no claim, and gives or removes no strike.
- A replacement changes no claim, and removes no strike. It takes out nothing under another name or
  in another pack, and the new upload stands afterward. It leaves no other version of its sender's
  under that name, nor anyone's if they own the pack.
- An upload counts toward a strike only as "Strikes" says: it stood when the notice came, or was
  made while the claim was open. It then counts until that claim is withdrawn.
- The hashes in all packs and claims have one length.
- A notice opens a claim against each of its files, and keeps its claimant. An event changes no
  claim but those that it names, and a reply moves each of those as the table above says.
- A file that a counter notice or a withdrawal lists, but its notice didn't name, changes no claim
  and doesn't get the reply refused.

**Claims and waits**

- Only someone who has uploaded the file can start a wait. Any upload will do, even one made after
  the notice or since taken out. A claim has at most one wait.
- Only the claimant can withdraw, and a withdrawn claim never reopens.
- After a suit or a judgment on a claim, it's open with no end date, unless it had been withdrawn.
- A claim ends only by its claimant's withdrawal, by a dismissal while it's before a court, or when
  the whole wait has passed after a counter notice. An upheld claim ends only by that withdrawal, or
  by a dismissal that lists its file.
- A wait holds exactly the policy's number of counted days, and the claim ends the very next day,
  even if that's a weekend or a holiday. Business days are Monday to Friday, less the holidays.

**The report**

- Its hidden files are exactly those with an open claim, and its hidden packs exactly those that
  hold such a file. Every other pack is listed as shown, or as empty if it holds nothing.
- It gives each hidden file's open claims, with their claimants and stages, and its names in every
  pack that holds it. It gives each hidden pack's hidden files. None is missing or made up.
- If nothing more happens, a file or a pack returns on exactly its return day. Without a return day,
  it stays hidden.
- Each uploader is listed once, with exactly the strikes that "Strikes" gives them, and no notice
  twice. Their status follows from the number of strikes and the policy's limit.

**Single answers**

- `is_file_hidden` and `file_visibility` fail exactly when the archive has a hash, and the one that
  they're given has another length. It's only tested that an upload would get the same mistake.
- `is_file_hidden`, `is_pack_hidden` and `is_pack_empty` follow the same rules as the report.
- `file_visibility` and `pack_visibility` never call a hidden file or pack `shown`, and give its
  exact return day. It's only tested that they say `shown` for the rest, rather than `hidden_until`
  a day that has already come.

**Whatever events come later** (src/proved.stet)

- An open claim keeps its file hidden, and every pack that holds the file, however often it has left
  and come back. Only a withdrawal, a dismissal or the end of a counter notice's wait stops that.
- A file that a court ruled against is hidden in every later report, unless the claimant withdraws
  that claim or a dismissal on its notice lists the file.
- A file is back by the day that a report gave, if no notice, suit or judgment on any file comes
  first. So is a pack, if it also gets no upload. If a removal has emptied it, it's listed as empty.
- Whoever has an upload of a file standing when a notice names it, or uploads it while that claim is
  open, has the notice's strike in every later report, unless a withdrawal names the claim. If the
  policy removes strikes, they have it in every such report that lists the claim as open.
- Nobody else has a strike, so uploads that were taken out before a notice, or made while its claim
  had ended, never earn one from it.
- The claimant can always withdraw a whole notice, given a date in order, and no later report has a
  strike from it.

## What's only tested

- Reading a line or the policy from JSON, including that a hash means the same in either case, and
  the wording of mistakes.
- Which replies and removals are listed as having no effect, and why, and that no replacement is.
- The order of the report's lists, and that they repeat no file, pack, claim or copy.
- That the functions in takedowns.stet pass their calls on to the proved ones.
- Printing the report as text or JSON, and the command's options and exit codes, including that it
  refuses a history with no events.

Besides examples, the tests compare whole reports on random histories with a day-by-day model, both
event by event and through `report_on` from JSON Lines. They check the strikes after each line of
random histories whose claims end and reopen often. They also run a history of 160,000 events
(40 MB), which takes under a second and about 250 MB, and check that a file with 80,000 uploads and
as many notices isn't much slower than its size calls for, even if its claims reopen. A strike is
found again for each reopening in which it's earned again, so 1,000 claims that each reopen 80 times
for the same 1,000 uploaders take about three seconds. Taking 80,000 files out of one pack, one at a
time, takes about as long as uploading them, whether by hash or by name. So does replacing one name
80,000 times.

## What's checked at run time

Names aren't blank, a hash is hexadecimal, a list of files isn't empty, and a strike limit is at
least 1. The readers refuse anything else, and a library caller that builds such a value gets a
panic.
