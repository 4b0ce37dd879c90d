// A generic function is only proved for the types and functions that something calls it with. These
// calls have the package's claims proved for cells that are Ints, with any `difference` at all.
import random
import ./quilt { Grid, Options, Quilt }

pub data Measure { difference: fn(Int, Int) -> u32 }

pub fn extend(
  sample: Grid<Int>,
  width: Size,
  height: Size,
  options: Options,
  edit rng: random.Rng,
  measure: Measure,
) -> Quilt<Int> {
  quilt.extend(sample, width, height, options, edit rng, measure.difference)
}

pub fn repair(
  picture: Grid<Int>,
  holes: Grid<Bool>,
  options: Options,
  edit rng: random.Rng,
  measure: Measure,
) -> Quilt<Int> {
  quilt.repair(picture, holes, options, edit rng, measure.difference)
}
