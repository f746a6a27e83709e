// Who had a file in a pack at which notices. Notices are numbered from 0, in the order of their
// lines.
import ./names { Uploader }

// An upload that stood at the notices numbered `start..end`.
pub data Span { uploader: Uploader, start: Size, end: Size }

pub spec fn covers(spans: [Span], uploader: Uploader, number: Int) -> Bool {
  spans.any(span => span.uploader == uploader and span.start <= number < span.end)
}

// Cuts out what each person's spans have in common. Going through all of their spans would cost
// their uploads times the notices.
pub fn without_overlaps(spans: [Span]) -> List<Span> {
  claim every who: Uploader, number: Int {
    covers(result, who, number) == covers(spans, who, number)
  }

  in_order = spans.sorted_by(span => span.start)
  var apart = List<Span>(), reached = Map<Uploader, Size>()
  for at, span in in_order {
    invariant every who: Uploader, number: Int {
      covers(apart, who, number) == covers(in_order[..at], who, number)
    }

    // No later span starts early enough to find a gap in what has been reached.
    invariant every who: Uploader, number: Int {
      if at < in_order.size and in_order[at].start <= number < (reached.get(who) else 0) {
        covers(apart, who, number)
      }
    }

    start = max(span.start, reached.get(span.uploader) else 0)
    if start < span.end {
      apart.push(Span { ..span, start })
      reached[span.uploader] = span.end
    }
  }

  apart
}
