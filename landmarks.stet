// What deleting tells trimming about the text that it leaves. Each offset is in that text, and
// doesn't count a byte order mark.

pub data Span { start: Size, end: Size } where start < end

pub data Landmarks {
  cuts: List<Size> = [],  // Where each deleted comment was.
  kept: List<Span> = [],  // Where each literal and kept comment is.
}

// Both lists are in order, and inside a text of this size. No cut or span is inside a span.
pub spec fn are_in_order(landmarks: Landmarks, size: Int) -> Bool {
  (cuts, kept) = (landmarks.cuts, landmarks.kept)
  cuts_rise = every i, cut in cuts {
    cut <= size and every j in 0..i { cuts[j] <= cut }
  }

  spans_rise = every i, span in kept {
    span.end <= size and every j in 0..i { kept[j].end <= span.start }
  }

  no_span_is_cut = every span in kept {
    every cut in cuts { cut <= span.start or span.end <= cut }
  }

  cuts_rise and spans_rise and no_span_is_cut
}
