// What is hidden, why, when it may return, and each uploader's standing.
import json { Json }
import time { Date }
import ./archive { Archive, IgnoredReply }
import ./names { Claimant, Hash, NoticeId, Pack, Uploader }
import ./stages { Stage }
import ./strikes
import ./visibility

// Files are in the order of their first notices, packs of their first uploads, and uploaders of
// their names.
pub data Report {
  date: Date,
  hidden_files: List<HiddenFile>,
  hidden_packs: List<HiddenPack>,
  shown_packs: List<Pack>,
  uploaders: List<Standing>,
  ignored_replies: List<IgnoredReply>,
}

pub Report is Json

// There's no return day while any claim is waiting for a reply or is before a court.
pub data HiddenFile {
  hash: Hash,
  return_day: Date?,
  claims: List<OpenClaim>,
  copies: List<FileCopy>,
}

pub data HiddenPack { pack: Pack, return_day: Date?, hidden_files: List<Hash> }

pub data OpenClaim { notice: NoticeId, claimant: Claimant, stage: Stage }
pub data FileCopy { pack: Pack, name: Text }

pub data Standing { uploader: Uploader, status: Status, strikes: List<NoticeId> }
pub type Status = clear | warned | suspended

pub fn Report.of(archive: Archive) -> Report {
  claim every hash: Hash {
    result.hidden_files.any(file => file.hash == hash) == archive.is_claimed_on(hash, archive.today)
  }

  claim every pack: Pack {
    result.hidden_packs.any(hidden => hidden.pack == pack) == archive.is_pack_hidden(pack)
  }

  // No pack is offered for download with a file that anyone has an open claim against.
  claim every pack in result.shown_packs {
    every hash: Hash {
      if archive.holds(pack, hash) { not archive.is_claimed_on(hash, archive.today) }
    }
  }

  Report {
    date: archive.today,
    hidden_files: hidden_files(archive),
    hidden_packs: hidden_packs(archive),
    shown_packs: archive.packs.keys().filter(pack => not archive.is_pack_hidden(pack)),
    uploaders: standings(archive),
    ignored_replies: archive.ignored,
  }
}

fn hidden_files(archive: Archive) -> List<HiddenFile> {
  copies = copies_of_claimed_files(archive)
  archive.claims.keys().filter(hash => archive.is_file_hidden(hash)).map(hash => HiddenFile {
    hash,
    return_day: visibility.of_file(archive, hash).return_day(),
    claims: open_claims(archive, hash),
    copies: copies.get(hash) else [],
  })
}

fn copies_of_claimed_files(archive: Archive) -> Map<Hash, List<FileCopy>> {
  var copies = Map<Hash, List<FileCopy>>()
  for pack, contents in archive.packs {
    for hash, names in contents {
      if not archive.claims.has(hash) { continue }
      for name in names { copies.get_or_insert(hash, []).push(FileCopy { pack, name }) }
    }
  }

  copies
}

fn open_claims(archive: Archive, hash: Hash) -> List<OpenClaim> {
  archive.claims[hash].filter_map((notice, stage) => {
    if not stage.is_open(archive.today) { return none }
    OpenClaim { notice, claimant: archive.notices[notice].claimant, stage }
  })
}

fn hidden_packs(archive: Archive) -> List<HiddenPack> {
  claim every pack: Pack {
    result.any(hidden => hidden.pack == pack)
      == (archive.packs.has(pack) and archive.is_pack_hidden(pack))
  }

  archive.packs.keys().filter(pack => archive.is_pack_hidden(pack)).map(pack => HiddenPack {
    pack,
    return_day: visibility.of_pack(archive, pack).return_day(),
    hidden_files: archive.packs[pack].keys().filter(hash => archive.is_file_hidden(hash)),
  })
}

fn standings(archive: Archive) -> List<Standing> {
  var everyone = Set<Uploader>()
  for _, uploaders in archive.uploaders { everyone.extend(uploaders.keys()) }

  struck = strikes.by_uploader(archive)
  everyone.keys().sorted().map(uploader => {
    notices = struck.get(uploader)?.keys() else []
    status = status_for(notices.size, archive.policy.strike_limit)
    oldest_first =
      notices.sorted_by(id => archive.notices.position(id) else panic("a strike has a notice"))
    Standing { uploader, status, strikes: oldest_first }
  })
}

fn status_for(strike_count: Size, limit: Int) -> Status {
  if strike_count >= limit { :suspended } else if strike_count > 0 { :warned } else { :clear }
}
