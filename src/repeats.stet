// Finds the different people in a stretch of a file's uploads. Going through the whole stretch for
// each claim would cost uploads times claims, even if one person had made them all.
import ./later_uploads { LaterUpload }
import ./names { Uploader }

pub type Repeats {
  previous: List<Int>,  // For each upload, the position of its sender's one before, or -1.
  blocks: List<Block>,  // The block that starts at each upload.
}
  claim @blocks.size == @previous.size
  claim every start, block in @blocks {
    start < block.end <= @previous.size
      and every at in start..block.end { block.least_previous <= @previous[at] }
  }

data Block { end: Size, least_previous: Int }

// Says whether the sender of the upload at `at` has an earlier one from `start` on.
pub spec fn Repeats.is_repeat(self, at: Int, start: Int) -> Bool {
  0 <= at < @previous.size and @previous[at] >= start
}

pub spec fn Repeats.describes(self, entries: [LaterUpload]) -> Bool {
  are_links(@previous, entries)
}

spec fn are_links(previous: [Int], entries: [LaterUpload]) -> Bool {
  previous.size == entries.size and every at in 0..entries.size {
    previous[at] < at
      and if previous[at] >= 0 { entries[previous[at]].uploader == entries[at].uploader }
  }
}

pub fn Repeats.of(entries: [LaterUpload]) -> Repeats {
  claim result.describes(entries)

  var latest = Map<Uploader, Int>(), previous = List<Int>()
  for at, entry in entries {
    invariant are_links(previous, entries[..at])
    invariant every who: Uploader {
      if latest.get(who) is some(seen) { 0 <= seen < at and entries[seen].uploader == who }
    }

    previous.push(latest.put(entry.uploader, at) else -1)
  }

  blocks = List.filled_by(previous.size, start => block_at(previous, start))
  Repeats { previous, blocks }
}

// As in a Fenwick tree, a block's size is the largest power of two that divides its position plus
// one. So a long stretch of repeats is crossed in a few blocks.
fn block_at(previous: [Int], start: Size) -> Block {
  require start < previous.size

  claim start < result.end <= previous.size
  claim every at in start..result.end { result.least_previous <= previous[at] }

  number = start + 1
  end = min(start + (number & -number), previous.size)
  Block { end, least_previous: previous[start..end].min() else panic("a block isn't empty") }
}

// Returns the first position from `from` on that isn't a repeat of an upload since `start`.
pub fn Repeats.skip(self, from: Size, start: Size) -> Size {
  claim from <= result and every at in from..result { @is_repeat(at, start) }

  var at = from
  while at < @previous.size and @previous[at] >= start {
    block = @blocks[at]
    at = if block.least_previous >= start { block.end } else { at + 1 }
  }

  at
}

// Skipping repeats misses nobody, since each leads back to an upload that isn't one.
pub proof fn misses_nobody(
  repeats: Repeats,
  entries: [LaterUpload],
  start: Size,
  end: Int,
  found: [Uploader],
) {
  require repeats.describes(entries) and end <= entries.size
  require every at in start..end {
    repeats.is_repeat(at, start) or found.has(entries[at].uploader)
  }

  claim every at in start..end { found.has(entries[at].uploader) }

  if start < end { misses_nobody(repeats, entries, start, end - 1, found) }
}
