// What has been uploaded to one pack.
import ./names { Hash, Uploader }

// One upload's time in a pack.
pub data Stay { uploader: Uploader, hash: Hash, name: Text }

pub type Contents {
  pub readonly owner: Uploader,
  internal readonly stays: List<Stay> = [],  // In the order of their lines.
}

pub fn Contents.new(owner: Uploader) -> Contents { Contents { owner } }

// Says whether someone has an upload of a file standing here under a name.
pub spec fn Contents.stands(self, uploader: Uploader, hash: Hash, name: Text) -> Bool {
  opaque
  @stays.any(stay => stay.uploader == uploader and stay.hash == hash and stay.name == name)
}

pub spec fn Contents.holds_as(self, hash: Hash, name: Text) -> Bool {
  any uploader: Uploader { @stands(uploader, hash, name) }
}

pub spec fn Contents.holds(self, hash: Hash) -> Bool {
  any uploader: Uploader, name: Text { @stands(uploader, hash, name) }
}

internal fn Contents.add(edit self, uploader: Uploader, hash: Hash, name: Str) {
  claim @owner == old @owner
  claim every who: Uploader, file: Hash, called: Text {
    @stands(who, file, called)
      == ((old self).stands(who, file, called)
        or (who == uploader and file == hash and called == name))
  }

  @stays.push(Stay { uploader, hash, name })
}

// Returns the files that the pack holds, in the order of their first uploads.
pub fn Contents.files(self) -> List<Hash> {
  claim every hash: Hash { result.has(hash) == @holds(hash) }

  Set.of(@stays.map(stay => stay.hash)).into_list()
}

// The same, once for each name that it holds a file under.
pub fn Contents.named_files(self) -> List<(Hash, Text)> {
  claim every hash: Hash, name: Text { result.has((hash, name)) == @holds_as(hash, name) }

  Set.of(@stays.map(stay => (stay.hash, stay.name))).into_list()
}
