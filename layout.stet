// Where the patches go. The output's width and height are divided up separately.
//
// Each patch fills only its core, and the cores tile the output. The margin around the core is
// compared with whatever lies under it, and may replace some of that. A margin on every side means
// that a fixed cell or a wrapped edge is met in the same way as the previous patch.

part proofs/layout

// The columns or the rows of one patch. The patch begins at `start`. If the axis wraps, then that
// may be negative and the patch may run past the end, but its core never does.
pub data Span { start: Int, core_start: Int, core_end: Int }

pub type Axis {
  pub readonly length: Size,
  pub readonly wraps: Bool,
  pub readonly patch_size: Size,
  pub readonly spans: List<Span>,
} where patch_size <= length and (not wraps or patch_size < length)
  claim every span in @spans { span.fits(@length, @wraps, @patch_size) }

  // The cores leave nothing out.
  claim every n in 0..@length {
    any span in @spans { span.core_start <= n < span.core_end }
  }

pub fn Axis.new(length: Size, wraps: Bool, patch_size: Size, overlap: Size) -> Axis {
  require 2 * overlap < patch_size

  // A single cell would only wrap around to itself.
  if wraps and length > 1 {
    wrapped(length, patch_size, overlap)
  } else {
    bounded(length, patch_size, overlap)
  }
}

fn bounded(length: Size, patch_size: Size, overlap: Size) -> Axis {
  require 2 * overlap < patch_size
  claim result.patch_size == min(patch_size, length)

  size = min(patch_size, length)
  var spans = centered_spans(length, size, patch_size - 2 * overlap)
  for edit span in spans { span.start = span.start.clamp(0, length - size) }

  Axis { length, wraps: false, patch_size: size, spans }
}

fn wrapped(length: Size, patch_size: Size, overlap: Size) -> Axis {
  require 2 * overlap < patch_size, length > 1

  // A patch that reached all the way around would meet itself, at a seam that no cut could move.
  size = min(patch_size, length - 1)
  margin = Int(i128(overlap) * size / patch_size)
  Axis {
    length,
    wraps: true,
    patch_size: size,
    spans: centered_spans(length, size, size - 2 * margin),
  }
}

// Divides the length evenly, so that the last core isn't a sliver.
fn centered_spans(length: Size, patch_size: Size, longest_core: Int) -> List<Span> {
  require longest_core >= 1, min(longest_core, length) <= patch_size
  claim every span in result { span.fits(length, true, patch_size) }
  claim every n in 0..length {
    any span in result { span.core_start <= n < span.core_end }
  }

  count = length.ceil_div(longest_core)
  prove every index in 0..count {
    0 <= boundary(index, length, count) < boundary(index + 1, length, count) <= length
      and boundary(index + 1, length, count) - boundary(index, length, count) <= longest_core
  }

  spans = List.filled_by(count, index => {
    core_start = index * length / count
    core_end = (index + 1) * length / count
    Span { start: core_start - (patch_size - (core_end - core_start)) / 2, core_start, core_end }
  })

  prove every n in 0..length {
    0 <= core_of(n, length, count) < count
      and spans[core_of(n, length, count)].core_start
        <= n
        < spans[core_of(n, length, count)].core_end
  } by {
    core_has(n, length, count)
  }

  spans
}

// Returns the column or row of the output that a coordinate falls on, or none if it's off the edge.
pub fn Axis.locate(self, coordinate: Int) -> Int? {
  if 0 <= coordinate < @length { return coordinate }
  if @wraps { coordinate.floor_mod(@length) } else { none }
}

// For each span, adds up a count over the columns or rows that its patch covers. It visits each of
// those once, however many patches overlap there.
pub fn Axis.patch_totals(self, count_at: fn(Int) -> Int) -> List<Int> {
  var before = List.filled(@length + 1, 0)
  for n in 0..@length { before[n + 1] = before[n] + count_at(n) }

  @spans.map(span => {
    start = span.start.floor_mod(@length)
    end = start + @patch_size
    if end <= @length {
      before[end] - before[start]
    } else {
      before[@length] - before[start] + before[end - @length]
    }
  })
}

// The core lies in the axis and in the patch. So does the patch in the axis, unless that wraps.
pub spec fn Span.fits(self, length: Int, wraps: Bool, patch_size: Int) -> Bool {
  0 <= @core_start < @core_end <= length
    and @start <= @core_start
    and @core_end <= @start + patch_size
    and (wraps or 0 <= @start <= length - patch_size)
}

// The position of the span whose core has this column or row.
pub spec fn Axis.span_at(self, n: Int) -> Int {
  claim if 0 <= n < @length {
    0 <= result < @spans.size and @spans[result].core_start <= n < @spans[result].core_end
  }

  @spans.find_where(span => span.core_start <= n < span.core_end) else 0
}
