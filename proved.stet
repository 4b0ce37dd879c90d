// A generic function is only proved for the types and functions that something calls it with. These
// calls have the package's claims proved for cells that are Ints, with any `difference` at all.
import random
import ./quilt { Grid, Options, Quilt }

// The prover takes a stored function to return. A caller's `difference` may not, as when its
// arithmetic can overflow, so this one panics for whichever cells `amount` gives none.
pub data Measure { amount: fn(Int, Int) -> u32? }

fn Measure.difference(self, a: Int, b: Int) -> u32 {
  @amount(a, b) else panic("these cells can't be compared")
}

pub fn extend(
  sample: Grid<Int>,
  width: Size,
  height: Size,
  options: Options,
  edit rng: random.Rng,
  measure: Measure,
) -> Quilt<Int> {
  quilt.extend(sample, width, height, options, edit rng, (a, b) => measure.difference(a, b))
}

pub fn repair(
  picture: Grid<Int>,
  holes: Grid<Bool>,
  options: Options,
  edit rng: random.Rng,
  measure: Measure,
) -> Quilt<Int> {
  quilt.repair(picture, holes, options, edit rng, (a, b) => measure.difference(a, b))
}
