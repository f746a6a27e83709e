// The entries of an archive's history.
import time { Date }
import ./names { Claimant, Hash, NoticeId, Pack, Uploader }

pub data Event { date: Date, action: Action }

pub type Action = upload(Upload) | notice(Notice)

pub type Hashes = Set<Hash> where not it.is_empty(), "must name a file"

// Puts one file in one pack. The first upload to a pack creates it.
pub data Upload { uploader: Uploader, pack: Pack, name: Text, hash: Hash }

// Opens a separate claim against each of its files.
pub data Notice { id: NoticeId, claimant: Claimant, files: Hashes }
