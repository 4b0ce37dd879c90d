// Slanted and sparse patterns, where a few cells may look the same in several alignments.
import quilt { Grid, Options }
import random
import ./jobs { distance }

// One repeat of a pattern.
data Motif { cells: Grid<Int> }

fn slanted(side: Size, across: Int, down: Int) -> Motif {
  Motif {
    cells: Grid<Int>.filled_by(side, side, (x, y) => Int((across * x + down * y) % side == 0)),
  }
}

// A part of the pattern. Its alignment is the index in the repeat of its first cell.
fn Motif.part(self, alignment: Int, width: Size, height: Size) -> Grid<Int> {
  side = @cells.width
  Grid<Int>.filled_by(width, height, (x, y) => {
    @cells.at((x + alignment) % side, (y + alignment / side) % side)
  })
}

fn Motif.parts(self, width: Size, height: Size) -> List<Grid<Int>> {
  List.filled_by(@cells.cells.size, alignment => @part(alignment, width, height))
}

fn Motif.has(self, grid: Grid<Int>) -> Bool { @parts(grid.width, grid.height).has(grid) }

// Parts of this size only look alike where the whole pattern does.
fn Motif.is_told_by(self, width: Size, height: Size) -> Bool {
  wholes = @parts(@cells.width, @cells.height)
  Set.of(@parts(width, height).map(part => part.cells)).size
    == Set.of(wholes.map(whole => whole.cells)).size
}

// README.md's limit on the overlap.
fn Motif.is_within_limit(self, patch_size: Size, overlap: Size) -> Bool {
  @is_told_by(overlap, patch_size) and @is_told_by(patch_size, overlap)
}

const stripes = slanted(8, 1, 1)

test "stripes 8 apart with a patch of 8 are either outside the limit, or evenly spaced" {
  var rng = random.new(14)
  overlap: Size = each(2, 3)
  options = Options { patch_size: 8, overlap }
  made = quilt.extend(stripes.part(0, 20, 20), 32, 32, options, edit rng, distance)
  expect not stripes.is_within_limit(8, overlap) or stripes.has(made.grid)
}
