// What README.md says about which fixed cells are blended best.
import quilt { Grid, Options, Position, Quilt }
import random
import /demo/gravel { Color }

// A square of the output that's fixed, from its top left corner.
data Piece { at: Position, cells: Grid<Color> }

fn swatch() -> Grid<Color> {
  var rng = random.new(1)
  gravel.paint_gravel(128, edit rng)
}

fn piece(left: Int, top: Int, side: Size, offset: Int) -> Piece {
  sample = swatch()
  cells = Grid<Color>.filled_by(side, side, (x, y) => sample.at(left + x, top + y))
  Piece { at: Position { x: offset, y: offset }, cells }
}

fn first() -> Piece { piece(50, 50, 10, 35) }
fn second(side: Size) -> Piece { piece(30, 80, side, 131) }

fn Piece.has(self, cell: Position) -> Bool { @cells.has(cell.x - @at.x, cell.y - @at.y) }

fn fill_around(pieces: [Piece], side: Size, seed: Int) -> Quilt<Color> {
  target = Grid<Color?>.filled_by(side, side, (x, y) => {
    fixed = try pieces.first_where(each => each.has(Position { x, y }))
    fixed.cells.at(x - fixed.at.x, y - fixed.at.y)
  })

  var rng = random.new(seed)
  options = Options { patch_size: 32, max_candidates: 128 * 128, max_seams: 1 << 56 }
  quilt.fill(swatch(), target, options, edit rng, gravel.difference)
}

fn Piece.has_seam(self, made: Quilt<Color>) -> Bool {
  made.worst_seams.any(seam => seam.joins.any(join => @has(join.first) or @has(join.second)))
}

test "a piece of the sample that's fixed alone has no seam" {
  set_time_limit(120s)
  expect not first().has_seam(fill_around([first()], 192, each(1..=4)))
}

test "it gets one if a larger piece is fixed far away, which has none" {
  set_time_limit(120s)
  made = fill_around([first(), second(11)], 192, each(1..=4))
  expect first().has_seam(made) and not second(11).has_seam(made)
}

test "neither has one if they're the same size" {
  set_time_limit(120s)
  made = fill_around([first(), second(10)], 192, each(1..=4))
  expect not first().has_seam(made) and not second(10).has_seam(made)
}

// Fills a square that's two patches across, with the piece near its middle.
fn Piece.grown(self, seed: Int) -> Piece {
  alone = Piece { at: Position { x: 27, y: 27 }, cells: @cells }
  Piece {
    at: Position { x: @at.x - 27, y: @at.y - 27 },
    cells: fill_around([alone], 64, seed).grid,
  }
}

test "nor if each is filled around by itself first" {
  set_time_limit(120s)
  made = fill_around([first().grown(1), second(11).grown(1)], 192, 1)
  expect not first().has_seam(made) and not second(11).has_seam(made)
}
