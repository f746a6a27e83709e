# Takedowns and Counter Notices

A library, and a small command, that replays a fan archive's uploads, copyright notices, counter
notices, withdrawals and court filings. It lists what is hidden, why, when it may return, and each
uploader's standing. NOTES.md has the decisions that the brief left open.

    stet build
    tmp/main example/policy.json example/history.jsonl --on 2026-03-10

That prints [example/report.txt](example/report.txt), or with `--json`,
[example/report.json](example/report.json), where a `return_day` is left out if there's none yet.
The report is for the end of the `--on` day, which is today in UTC by default. Without a history
file, it reads standard input.

It exits with 1 for a mistake in the policy or the history, and prints no report. It exits with 2 if
an option is wrong, or a file can't be read or the report written.

## The policy

| Field | Meaning |
|-|-|
| `waiting_days` | How long a claimant has to go to court. The count starts the day after a counter notice, and the claim ends the day after the count does. |
| `counting` | `business_days` (Monday to Friday) or `calendar_days` |
| `holidays` | Optional dates that aren't business days |
| `strike_limit` | An uploader with this many strikes is `suspended`. With fewer they're `warned`, and with none `clear`. |
| `restoration_removes_strike` | Optional. If true, a finished wait or a dismissal removes a strike, as a withdrawal does. |

## The history

Each line is a JSON object with a `date` and a `type`, in order of date. A file is known by the hash
of its contents, in hexadecimal of either case. A *claim* is one notice's complaint about one file.
A file is hidden while any claim against it is open, and a pack while any of its files is hidden.

| `type` | Fields | Effect |
|-|-|-|
| `upload` | `uploader`, `pack`, `name`, `hash` | Puts a file in a pack. |
| `notice` | `id`, `claimant`, `files` | Opens a claim against each hash in `files`, and gives each of their uploaders one strike. |
| `counter_notice` | `notice`, `uploader`, `files` | Starts the wait on unanswered claims, if the sender uploaded the file. |
| `withdrawal` | `notice`, `claimant`, `files`? | Ends claims for good, if the sender is the claimant. A strike goes once all of the notice's claims on that uploader's files are withdrawn. |
| `suit` | `notice`, `files`? | Stops the wait, and holds claims open until a dismissal or a withdrawal. |
| `judgment` | `notice`, `files`? | The same, for a ruling in the claimant's favor. |
| `dismissal` | `notice`, `files`? | Ends claims that are in court or upheld. |

Leaving out `files`? means all of the notice's files. A reply from the wrong sender, or at the wrong
stage, is listed in the report as having no effect. A date out of order, a repeated or unknown
notice, a file that its notice didn't name, or an unknown field is a mistake, even after the `--on`
day.

## The library

The modules in src/, apart from main, read no files and no clock. From a file beside them:

```stet
import time { Date }
import ./archive { Archive }
import ./events { Event }
import ./policy { Policy }
import ./report { Report }

pub fn replay(take policy: Policy, events: [Event], today: Date) -> Report {
  var archive = Archive.new(policy)
  for event in events { archive.record(event) }  // Fails with an archive.Mistake.
  archive.advance_to(today)
  Report.of(archive)
}
```

For single answers there are `archive.is_file_hidden`, `archive.is_pack_hidden`,
`visibility.of_file`, `visibility.of_pack` and `strikes.by_uploader`. Make a hash with `Hash.read`.

## What's proved

- A file is hidden exactly when a claim against it is open, and a pack exactly when it holds such a
  file. The report's lists of hidden files and packs are exactly those, and no pack that it lists as
  shown has such a file.
- Given dates in order, a new notice always opens a claim against each of its files, and an upload
  always reaches its pack. An upload changes no claim.
- An event changes no claim but those that it names, and a refused event changes nothing.
- Only an uploader of the file can start a wait, and only once for each claim. Only the claimant can
  withdraw. A suit or a judgment leaves a claim open with no end date, unless it was withdrawn.
- A wait holds exactly the policy's number of counted days, and never fewer calendar days.
- If nothing more happens, a file or a pack returns on just the day that `visibility` gives.
- The claimant can always withdraw a whole notice, and nobody then has a strike from it. An
  uploader's strikes are a set of notices, so none counts twice.

## What's only tested

- Which days are business days, and that valid replies other than a whole withdrawal are accepted.
- Keeping track of who uploaded each file and when, and the strikes that stay after a claim ends.
- The rest of the report: its reasons, dates, shown packs, standings and replies with no effect.
- Reading the policy and the history, and printing.

Besides examples, the tests compare reports on random histories with a day-by-day model, and run a
history of 160,000 events (40 MB), which takes about half a second and 250 MB.
