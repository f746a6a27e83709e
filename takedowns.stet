// The library, as another project sees it. The rules and their proofs are in src/.

pub module

import time { Date }
import ./src/archive
import ./src/contents
import ./src/events
import ./src/history
import ./src/mistakes
import ./src/names
import ./src/policy
import ./src/printing
import ./src/report
import ./src/stages
import ./src/strikes
import ./src/visibility

pub type Claimant = names.Claimant
pub type Hash = names.Hash
pub type NoticeId = names.NoticeId
pub type Pack = names.Pack
pub type Uploader = names.Uploader

pub type Policy = policy.Policy
pub type Counting = policy.Counting
pub type StrikeLimit = policy.StrikeLimit

pub type Event = events.Event
pub type Action = events.Action
pub type Upload = events.Upload
pub type Notice = events.Notice
pub type CounterNotice = events.CounterNotice
pub type Withdrawal = events.Withdrawal
pub type CourtFiling = events.CourtFiling
pub type Removal = events.Removal
pub type StaffRemoval = events.StaffRemoval
pub type Hashes = events.Hashes

pub type Archive = archive.Archive
pub type Contents = contents.Contents
pub type Mistake = mistakes.Mistake
pub type IgnoredReply = archive.IgnoredReply
pub type Reason = archive.Reason
pub type IgnoredRemoval = archive.IgnoredRemoval
pub type RemovalReason = contents.RemovalReason
pub type Reply = stages.Reply
pub type Stage = stages.Stage
pub type Visibility = visibility.Visibility

pub type Report = report.Report
pub type HiddenFile = report.HiddenFile
pub type HiddenPack = report.HiddenPack
pub type OpenClaim = report.OpenClaim
pub type FileCopy = report.FileCopy
pub type Standing = report.Standing
pub type Status = report.Status
pub type BadLine = history.BadLine

// Replays a history in JSON Lines, and returns the report at the end of `day`.
pub fn report_on(day: Date, take policy: Policy, lines: [u8]) -> Report fails BadLine {
  history.report_on(day, policy, lines)
}

// Writes a report for people to read.
pub fn as_text(report: Report) -> Text { printing.as_text(report) }

// Says whether a file may be shown, or when it will return if nothing more happens. Fails for a
// hash of another length than the archive's, as an upload of it would.
pub fn file_visibility(archive: Archive, hash: Hash) -> Visibility fails Mistake {
  claim succeeds == archive.fits(hash)

  visibility.of_file(archive, hash)
}

// Says whether a pack may be shown, or when it will return if nothing more happens.
pub fn pack_visibility(archive: Archive, pack: Pack) -> Visibility {
  visibility.of_pack(archive, pack)
}

// Returns the notices that count against each uploader. One with no strikes is left out.
pub fn strikes_by_uploader(archive: Archive) -> Map<Uploader, Set<NoticeId>> {
  strikes.by_uploader(archive)
}
