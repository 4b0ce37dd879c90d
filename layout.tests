test "the cores tile the axis, and each lies in its patch with the overlap on both sides" {
  wraps = each(false, true)
  for length in 0..40 {
    for patch_size in 1..14 {
      for overlap in 0..=(patch_size - 1) / 2 {
        axis = Axis.new(length, wraps, patch_size, overlap)
        expect min(1, length) <= axis.patch_size <= min(patch_size, length)
        var covered = 0
        for span in axis.spans {
          end = span.start + axis.patch_size
          expect span.core_start == covered < span.core_end
          expect span.start <= span.core_start and span.core_end <= end
          if not axis.wraps {
            expect 0 <= span.start <= max(span.core_start - overlap, 0)
            expect min(span.core_end + overlap, length) <= end <= length
          } else if patch_size < length {
            expect span.start <= span.core_start - overlap and span.core_end + overlap <= end
          }

          covered = span.core_end
        }

        expect covered == length
      }
    }
  }
}

test "a patch never wraps around to meet itself" {
  axis = Axis.new(10, true, 24, 6)
  expect axis.patch_size == 9
  expect axis.spans.all(span => span.start < span.core_start)
}

test "only an axis that wraps has anything beyond its ends" {
  expect Axis.new(5, true, 3, 1).locate(-1) == 4 and Axis.new(5, true, 3, 1).locate(5) == 0
  expect Axis.new(5, false, 3, 1).locate(-1) is none and Axis.new(5, false, 3, 1).locate(5) is none
  expect Axis.new(1, true, 3, 1).locate(1) is none
}

test "a patch's total is the sum of the counts that it covers" (counts: List<u8>, wraps: Bool) {
  patch_size = each(1, 4, 9)
  axis = Axis.new(counts.size, wraps, patch_size, each(0, (patch_size - 1) / 2))
  expect axis.patch_totals(n => counts[n]) == axis.spans.map(span => {
    List.filled_by(axis.patch_size, n => Int(counts[(span.start + n).floor_mod(counts.size)])).sum()
  })
}

// README.md's advice on fixed pieces relies on these.
test "a short stretch lies under one patch, and a stretch of two patches holds a whole one" {
  (wraps, patch_size) = (each(false, true), each(1..14))
  for length in patch_size + 1..40 {
    for overlap in 0..=(patch_size - 1) / 2 {
      starts = Axis.new(length, wraps, patch_size, overlap).spans.map(span => span.start)
      laps = if wraps { starts.flat_map(n => [n - length, n, n + length]) } else { starts }
      for first in 0..length - 2 * overlap {
        expect laps.any(start => start <= first and first + 2 * overlap < start + patch_size)
      }

      for first in 0..=length - 2 * patch_size {
        expect laps.any(start => first <= start <= first + patch_size)
      }
    }
  }
}
