// What is hidden, why, when it may return, and each uploader's standing.
import json { Json }
import time { Date }
import ./archive { Archive, IgnoredRemoval, IgnoredReply }
import ./names { Claimant, Hash, NoticeId, Pack, Uploader }
import ./stages { Stage }
import ./strikes
import ./visibility { Visibility }

// Files are in the order of their first notices, packs of their first uploads, and uploaders of
// their names.
pub data Report {
  date: Date,
  hidden_files: List<HiddenFile>,
  hidden_packs: List<HiddenPack>,
  shown_packs: List<Pack>,
  empty_packs: List<Pack> = [],
  uploaders: List<Standing>,
  ignored_replies: List<IgnoredReply>,
  ignored_removals: List<IgnoredRemoval> = [],
}

// A list that has a default is left out when it's empty.
pub Report is Json { omits_defaults = true }

// There's no return day while any claim is waiting for a reply or is before a court.
pub data HiddenFile {
  hash: Hash,
  return_day: Date?,
  claims: List<OpenClaim>,
  copies: List<FileCopy>,
}

pub data HiddenPack { pack: Pack, return_day: Date?, hidden_files: List<Hash> }

pub data OpenClaim { notice: NoticeId, claimant: Claimant, stage: Stage }
pub data FileCopy { pack: Pack, name: Text }

pub data Standing { uploader: Uploader, status: Status, strikes: List<NoticeId> }
pub type Status = clear | warned | suspended

pub fn Report.of(archive: Archive) -> Report {
  claim result.date == archive.today and result.ignored_replies == archive.ignored
  claim result.ignored_removals == archive.ignored_removals

  claim every hash: Hash {
    result.hidden_files.any(file => file.hash == hash) == archive.is_claimed_on(hash, archive.today)
  }

  claim every pack: Pack {
    result.hidden_packs.any(hidden => hidden.pack == pack) == archive.hides_pack(pack)
  }

  // No pack is offered for download with a file that anyone has an open claim against.
  claim every pack in result.shown_packs {
    every hash: Hash {
      if archive.holds(pack, hash) { not archive.is_claimed_on(hash, archive.today) }
    }
  }

  // Every other pack is offered, unless it's empty.
  claim every pack: Pack { result.shown_packs.has(pack) == is_offered(archive, pack) }
  claim every pack: Pack { result.empty_packs.has(pack) == archive.is_pack_empty(pack) }

  // If nothing more happens, each file and pack stays hidden until its return day, and no longer.
  claim every file in result.hidden_files { is_file_forecast(archive, file.hash, file.return_day) }
  claim every hidden in result.hidden_packs {
    is_pack_forecast(archive, hidden.pack, hidden.return_day)
  }

  // The reasons are complete and true: a file's open claims and copies, and a pack's hidden files.
  claim every file in result.hidden_files {
    are_open_claims(archive, file.hash, file.claims) and are_copies(archive, file.hash, file.copies)
  }

  claim every hidden in result.hidden_packs { gives_hidden_files(archive, hidden) }

  // Everyone who has uploaded a file has one standing, and nobody else has any.
  claim result.uploaders.all_distinct(standing => standing.uploader)
  claim every uploader: Uploader {
    result.uploaders.any(standing => standing.uploader == uploader)
      == is_uploader(archive, uploader)
  }

  claim every standing in result.uploaders { is_right_standing(archive, standing) }

  files = visibility.of_hidden_files(archive)
  Report {
    date: archive.today,
    hidden_files: hidden_files(archive, files),
    hidden_packs: hidden_packs(archive, files),
    shown_packs: shown_packs(archive, files),
    empty_packs: archive.packs.keys().filter(pack => archive.is_pack_empty(pack)),
    uploaders: standings(archive),
    ignored_replies: archive.ignored,
    ignored_removals: archive.ignored_removals,
  }
}

spec fn is_offered(archive: Archive, pack: Pack) -> Bool {
  archive.packs.has(pack) and not archive.hides_pack(pack) and not archive.is_pack_empty(pack)
}

spec fn is_file_forecast(archive: Archive, hash: Hash, return_day: Date?) -> Bool {
  every day: Date {
    if day >= archive.today {
      archive.is_claimed_on(hash, day) == is_before(day, return_day)
    }
  }
}

spec fn is_pack_forecast(archive: Archive, pack: Pack, return_day: Date?) -> Bool {
  every day: Date {
    if day >= archive.today {
      is_before(day, return_day) == any hash: Hash {
        archive.holds(pack, hash) and archive.is_claimed_on(hash, day)
      }
    }
  }
}

// A return day of none never comes.
spec fn is_before(day: Date, return_day: Date?) -> Bool {
  if return_day is some(end) { day < end } else { true }
}

spec fn are_open_claims(archive: Archive, hash: Hash, claims: [OpenClaim]) -> Bool {
  every open: OpenClaim {
    claims.has(open)
      == (archive.stage(open.notice, hash) == open.stage
        and open.stage.is_open(archive.today)
        and archive.notices.get(open.notice) is some(notice)
        and notice.claimant == open.claimant)
  }
}

spec fn are_copies(archive: Archive, hash: Hash, copies: [FileCopy]) -> Bool {
  every each: FileCopy {
    copies.has(each) == archive.holds_as(each.pack, hash, each.name)
  }
}

spec fn gives_hidden_files(archive: Archive, hidden: HiddenPack) -> Bool {
  every hash: Hash {
    hidden.hidden_files.has(hash)
      == (archive.holds(hidden.pack, hash) and archive.is_claimed_on(hash, archive.today))
  }
}

spec fn is_uploader(archive: Archive, uploader: Uploader) -> Bool {
  any hash: Hash { archive.first_upload(uploader, hash) is not none }
}

// It lists just the notices that count against the uploader, once each, and they decide the status.
spec fn is_right_standing(archive: Archive, standing: Standing) -> Bool {
  has_right_status(standing, archive.policy.strike_limit)
    and standing.strikes.all_distinct(id => id)
    and every id: NoticeId {
      standing.strikes.has(id) == strikes.is_struck(archive, standing.uploader, id)
    }
}

spec fn has_right_status(standing: Standing, limit: Int) -> Bool {
  match standing.status {
    :clear => standing.strikes.is_empty()
    :warned => 0 < standing.strikes.size < limit
    :suspended => standing.strikes.size >= limit
  }
}

// Here and below, `files` holds the hidden files.
fn hidden_files(archive: Archive, files: Map<Hash, Visibility>) -> List<HiddenFile> {
  proved require visibility.are_hidden_files(archive, files)

  claim every hash: Hash {
    result.any(file => file.hash == hash) == archive.is_claimed_on(hash, archive.today)
  }

  claim every file in result { is_file_forecast(archive, file.hash, file.return_day) }
  claim every file in result { are_open_claims(archive, file.hash, file.claims) }
  claim every file in result { are_copies(archive, file.hash, file.copies) }

  copies = copies_of_claimed_files(archive)
  files.map((hash, forecast) => HiddenFile {
    hash,
    return_day: forecast.return_day(),
    claims: open_claims(archive, hash),
    copies: copies.get(hash) else [],
  })
}

spec fn lists_copy(copies: Map<Hash, List<FileCopy>>, hash: Hash, each: FileCopy) -> Bool {
  copies.get(hash) is some(listed) and listed.has(each)
}

spec fn is_claimed_copy(archive: Archive, hash: Hash, each: FileCopy) -> Bool {
  archive.claims.has(hash) and archive.holds_as(each.pack, hash, each.name)
}

fn copies_of_claimed_files(archive: Archive) -> Map<Hash, List<FileCopy>> {
  claim every hash: Hash, each: FileCopy {
    lists_copy(result, hash, each) == is_claimed_copy(archive, hash, each)
  }

  var copies = Map<Hash, List<FileCopy>>()
  for pack, contents in archive.packs {
    invariant every file: Hash, each: FileCopy {
      lists_copy(copies, file, each)
        == (not _rest.has(each.pack) and is_claimed_copy(archive, file, each))
    }

    spec before_pack = copies
    held = contents.named_files()
    for at, (hash, name) in held {
      invariant every file: Hash, each: FileCopy {
        lists_copy(copies, file, each)
          == (lists_copy(before_pack, file, each)
            or (each.pack == pack
              and archive.claims.has(file)
              and held[..at].has((file, each.name))))
      }

      if archive.claims.has(hash) { copies.get_or_insert(hash, []).push(FileCopy { pack, name }) }
    }
  }

  copies
}

fn open_claims(archive: Archive, hash: Hash) -> List<OpenClaim> {
  claim are_open_claims(archive, hash, result)

  archive.claims[hash].filter_map((notice, stage) => {
    if not stage.is_open(archive.today) { return none }
    OpenClaim { notice, claimant: archive.notices[notice].claimant, stage }
  })
}

// This gives the same answer as `is_pack_hidden`, which goes through each file's claims. Doing that
// for every pack would cost packs times claims, where many packs hold one file.
fn holds_hidden_file(archive: Archive, pack: Pack, files: Map<Hash, Visibility>) -> Bool {
  claim if visibility.are_hidden_files(archive, files) { result == archive.hides_pack(pack) }

  contents = archive.packs.get(pack) else return false
  proof contents.each_stands()
  contents.stays.any(stay => stay.stands() and files.has(stay.hash))
}

fn shown_packs(archive: Archive, files: Map<Hash, Visibility>) -> List<Pack> {
  proved require visibility.are_hidden_files(archive, files)

  claim every pack: Pack { result.has(pack) == is_offered(archive, pack) }

  archive.packs.keys()
    .filter(pack => not holds_hidden_file(archive, pack, files) and not archive.is_pack_empty(pack))
}

fn hidden_packs(archive: Archive, files: Map<Hash, Visibility>) -> List<HiddenPack> {
  proved require visibility.are_hidden_files(archive, files)

  claim every pack: Pack {
    result.any(hidden => hidden.pack == pack)
      == (archive.packs.has(pack) and archive.hides_pack(pack))
  }

  claim every hidden in result { is_pack_forecast(archive, hidden.pack, hidden.return_day) }
  claim every hidden in result { gives_hidden_files(archive, hidden) }

  packs = archive.packs.keys().filter(pack => holds_hidden_file(archive, pack, files))
  prove every pack: Pack {
    packs.has(pack) == (archive.packs.has(pack) and archive.hides_pack(pack))
  }

  packs.map(pack => hidden_pack(archive, pack, files))
}

fn hidden_pack(archive: Archive, pack: Pack, files: Map<Hash, Visibility>) -> HiddenPack {
  proved require visibility.are_hidden_files(archive, files) and archive.hides_pack(pack)

  claim result.pack == pack and gives_hidden_files(archive, result)
  claim is_pack_forecast(archive, pack, result.return_day)

  causes = archive.packs[pack].files().filter(hash => files.has(hash))
  return_day = visibility.longest(causes.map(hash => files[hash])).return_day()
  HiddenPack { pack, return_day, hidden_files: causes }
}

fn standings(archive: Archive) -> List<Standing> {
  claim result.all_distinct(standing => standing.uploader)
  claim every uploader: Uploader {
    result.any(standing => standing.uploader == uploader) == is_uploader(archive, uploader)
  }

  claim every standing in result { is_right_standing(archive, standing) }

  var everyone = Set<Uploader>()
  for _, uploaders in archive.uploaders {
    invariant every who: Uploader {
      everyone.has(who) == any seen: Hash {
        not _rest.has(seen) and archive.first_upload(who, seen) is not none
      }
    }

    everyone.extend(uploaders.keys())
  }

  in_order = everyone.keys().sorted()
  prove every who: Uploader { in_order.has(who) == is_uploader(archive, who) }

  struck = strikes.by_uploader(archive)
  in_order.map(uploader => standing_of(archive, uploader, struck))
}

fn standing_of(
  archive: Archive,
  uploader: Uploader,
  struck: Map<Uploader, Set<NoticeId>>,
) -> Standing {
  claim result.uploader == uploader and has_right_status(result, archive.policy.strike_limit)
  claim result.strikes.all_distinct(id => id)
  claim every id: NoticeId {
    result.strikes.has(id) == strikes.lists(struck, uploader, id)
  }

  notices = struck.get(uploader)?.keys() else []
  status = status_for(notices.size, archive.policy.strike_limit)
  oldest_first =
    notices.sorted_by(id => archive.notices.position(id) else panic("a strike has a notice"))
  Standing { uploader, status, strikes: oldest_first }
}

fn status_for(strike_count: Size, limit: Int) -> Status {
  if strike_count >= limit { :suspended } else if strike_count > 0 { :warned } else { :clear }
}
