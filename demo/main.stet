// Grows a small map into a larger one that wraps around, and prints it.
import quilt { Grid, Options, Pose }
import random

// Sea, sand, grass, forest and mountain, from the lowest to the highest.
const terrain = "~.,T^"

const swatch = """
  ~~~~~~~~~~~~~~~~~~~~~~~~~~~~~~~~~~~~
  ~~~~~....~~~~~~~~~~~~~~~~~....~~~~~~
  ~~~..,,,,...~~~~~~~~~~~...,,,,..~~~~
  ~~.,,,TT,,,,..~~~~~~~~.,,,,TT,,,.~~~
  ~~.,TTT^TTT,,,.~~~~~~.,,TTTTTT,,.~~~
  ~~.,TT^^^^TT,,,......,,TT^^TT,,.~~~~
  ~~~.,TT^^TTT,,,,,,,,,,,TT^^T,,.~~~~~
  ~~~~.,,TTT,,,.....,,TTTTTTT,,.~~~~~~
  ~~~~~..,,,,..~~~~~.,,,TTT,,,.~~~~~~~
  ~~~~~~~....~~~~~~~~..,,,,,..~~~~..~~
  ~~~~~~~~~~~~~~~~~~~~~.....~~~~~.,,.~
  ~~~~~~~~~~~...~~~~~~~~~~~~~~~~~~..~~
  ~~~..~~~~~.,,,.~~~~~~~~~~~~~~~~~~~~~
  ~~~~~~~~~~~...~~~~~~~~~~~~~~~~~~~~~~
  ~~~~~~~~~~~~~~~~~~~~~~~~~~~~~~~~~~~~
  """

fn height_of(cell: u8) -> Int {
  terrain.bytes.find(cell) else panic("the map has only terrain")
}

// Squaring makes one cliff count for more than several gentle slopes.
fn difference(a: u8, b: u8) -> u32 { u32((height_of(a) - height_of(b)).pow(2)) }

fn print_map(map: Grid<u8>) {
  for y in 0..map.height { Console.print(map.row(y).utf8_lossy()) }
}

fn main() {
  sample = Grid<u8>.of_rows(swatch.lines().map(line => copy line.bytes))
    else panic("the swatch's lines are all the same length")

  // These cells are fixed, so there will be a mountain in the middle. The rest are left to fill.
  var target = Grid<u8?>.filled(78, 24, none)
  for x in 37..41 { target.set(x, 12, '^') }

  // Terrain has no right way up, so an island may be mirrored and turned.
  options = Options { patch_size: 8, wrap: :both, poses: Pose.all }
  var rng = random.new(1)
  made = quilt.fill(sample, target, options, edit rng, difference)
  print_map(made.grid)

  if made.sources.at(0, 0) is some(source) and made.poses.at(0, 0) is some(pose) {
    Console.print("\nThe first cell came from column {source.x}, row {source.y} of the sample.")
    Console.print("Its pose is {pose.name}.")
  }

  for seam in made.worst_seams.first_items(3) {
    start = seam.joins[0].first
    Console.print("A seam at column {start.x}, row {start.y} has a mismatch of {seam.mismatch}.")
  }
}
