// Where the patches go. The output's width and height are divided up separately.
//
// Each patch fills only its core, and the cores tile the output. The margin around the core is
// compared with whatever lies under it, and may replace some of that. A margin on every side means
// that a fixed cell or a wrapped edge is met in the same way as the previous patch.

// The columns or the rows of one patch. The patch begins at `start`. If the axis wraps, then that
// may be negative and the patch may run past the end, but its core never does.
pub data Span { start: Int, core_start: Int, core_end: Int }

pub data Axis { length: Size, wraps: Bool, patch_size: Size, spans: List<Span> }

pub fn Axis.new(length: Size, wraps: Bool, patch_size: Size, overlap: Size) -> Axis {
  require 2 * overlap < patch_size

  // A single cell would only wrap around to itself.
  if wraps and length > 1 {
    wrapped(length, patch_size, overlap)
  } else {
    bounded(length, patch_size, overlap)
  }
}

fn bounded(length: Size, patch_size: Size, overlap: Size) -> Axis {
  size = min(patch_size, length)
  var spans = centered_spans(length, size, patch_size - 2 * overlap)
  for edit span in spans { span.start = span.start.clamp(0, length - size) }
  Axis { length, wraps: false, patch_size: size, spans }
}

fn wrapped(length: Size, patch_size: Size, overlap: Size) -> Axis {
  // A patch that reached all the way around would meet itself, at a seam that no cut could move.
  size = min(patch_size, length - 1)
  margin = Int(i128(overlap) * size / patch_size)
  Axis {
    length,
    wraps: true,
    patch_size: size,
    spans: centered_spans(length, size, size - 2 * margin),
  }
}

// Divides the length evenly, so that the last core isn't a sliver.
fn centered_spans(length: Size, patch_size: Size, longest_core: Int) -> List<Span> {
  count = length.ceil_div(longest_core)
  List.filled_by(count, index => {
    core_start = index * length / count
    core_end = (index + 1) * length / count
    Span { start: core_start - (patch_size - (core_end - core_start)) / 2, core_start, core_end }
  })
}

// Returns the column or row of the output that a coordinate falls on, or none if it's off the edge.
pub fn Axis.locate(self, coordinate: Int) -> Int? {
  if 0 <= coordinate < @length { return coordinate }
  if @wraps { coordinate.floor_mod(@length) } else { none }
}
