// Extends a small sample of any values into a larger grid, by laying overlapping patches of it and
// cutting each overlap where the join shows least.

pub module

import ./grid

pub type Grid<T: Owned + Copy> = grid.Grid<T>
pub type Position = grid.Position
