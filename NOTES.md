# Notes

## Open questions for the owner

SPEC.md is a short brief. Each question has the answer that the program gives today.

1. **Does one uploader's counter notice speak for everyone who uploaded the file?** Yes. A claim is
   against the file, so when its wait runs out, the claim ends in every pack. That holds even if
   they first uploaded it after the notice, so anyone can gain the right to counter, for a strike.
   The alternative is to hear only those who had uploaded it before.
3. **Does winning a file back remove the strike?** The brief names only withdrawal, so by default
   it doesn't. The policy can say that it does. Strikes never expire with age.
5. **Can a pack hold another pack?** No. The archive has to list each file inside a nested bundle as
   an upload, and to use one hash function throughout, or a claim can't follow the file there. A
   hash of another length is refused, but one from another function of the same length can't be
   noticed.
6. **Can an upload keep a pack hidden past its return day?** Yes, if it adds a file that is under a
   claim, since rule 2 comes before rule 6. Anyone's upload can: the history doesn't say who owns a
   pack, so the archive has to decide who may add to one.
7. **Does a dismissal cut a wait short?** Yes. The wait is for going to court, which the claimant
   has then done. The alternative is to hide the file until the wait would have ended.
8. **Should a reply with no effect be listed once, or for each file?** For each file, with its own
   reason. So 2,000 repeated suits on a notice of 2,000 files, 118 KB in all, make a report of 214
   MB and take 1.3 GB. Listing such a reply once would change the report's format.
10. **When does a day begin?** Without `--on`, at midnight in UTC. West of there, a file returns
    some hours before the claimant's last day is over, unless the archive passes its own date.

## Rules that must always hold

1. A file returns only when every claim against it has ended.
2. Uploading the same file into a new pack, under any name, never escapes a claim.
3. One notice gives an uploader at most one strike, which a withdrawal removes.
4. A reply to one claim never changes another.
5. A claimant gets the whole waiting period to go to court (question 7), and a file that is before a
   court stays hidden.
6. Nothing stays hidden without an open claim: it returns on the day that the report gave, unless a
   new notice or a court filing comes first. A withdrawal can bring it back sooner, and a pack also
   waits for any claimed file that is added to it (question 6).
7. Nobody carries a notice's strike just for uploads made while its claim on that file had ended.
8. Whoever uploads a file before a notice names it, or while that claim is open, carries the strike
   until a withdrawal or the policy removes it.

## Other rules

- A notice may name a file that nobody has uploaded yet. The file is hidden when it arrives.
- Events on the same day take effect in the order that they are listed. A wait runs out at the start
  of its return day, before any of them.
- A suit or a judgment reopens a claim that has ended, unless it was withdrawn, and hides the file
  again in every pack.
- Nothing leaves a pack. A new file under an old name is added beside the old file.
- A suspended uploader's uploads and counter notices still count. Suspension is only reported, and
  is lifted when the strikes fall below the limit.
- The names of notices, packs, uploaders and claimants can't be blank, and are compared exactly, so
  `Ann` and `ann` have separate strikes.
- A file or a pack that the history never mentions isn't hidden.
- A counter notice whose wait would run past the year 9999 is a mistake in the history.
- The text report prints control characters in names as U+FFFD. The JSON report keeps them.
