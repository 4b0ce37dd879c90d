// The requests that are refused, and which problem is reported when there are several.
import quilt { Grid, Options, Pose }
import random
import ./helpers { distance, extend_six }

fn extend_square(side: Size, options: Options) {
  var rng = random.new(1)
  _ = quilt.extend(Grid<Int>.filled(side, side, 0), 20, 20, options, edit rng, distance)
}

test "options that can't be met are refused" {
  expect extend_square(8, Options { patch_size: 8, overlap: 3 }) succeeds
  expect extend_square(8, Options { patch_size: 8, overlap: 4 }) fails :overlap_too_large
  expect extend_square(8, Options { patch_size: 9 }) fails :no_room_for_patch(9, 9)
  expect extend_square(0, Options { patch_size: 1 }) fails :no_room_for_patch(1, 1)

  center = Grid<Bool>.filled_by(9, 9, (x, y) => x == 4 and y == 4)
  expect extend_square(9, Options { patch_size: 4, excluded: center }) succeeds
  expect extend_square(9, Options { patch_size: 5, excluded: center }) fails :no_room_for_patch(
    5,
    5,
  )
  expect extend_square(8, Options { patch_size: 4, excluded: center }) fails :mask_size_differs
}

test "a size that overflows is refused" {
  var rng = random.new(1)
  sample = Grid<Int>.filled(3, 3, 7)
  side = each(1 << 25, 1 << 40)
  expect quilt.extend(
    sample,
    side,
    side,
    Options { patch_size: 3 },
    edit rng,
    distance,
  ) fails :too_many_cells
}

test "a sample with no cells is refused, however long its other side is" {
  var rng = random.new(1)
  (width, height) = each((0, 1 << 40), (1 << 40, 0))
  empty = Grid<Int>.filled(width, height, 0)
  options = Options { patch_size: 3 }
  expect quilt.extend(empty, 4, 4, options, edit rng, distance) fails :no_room_for_patch(3, 3)
}

test "there's no room only if no allowed pose has a block" {
  expect extend_six(2, 3, Options { patch_size: 3 }) fails :no_room_for_patch(2, 3)
  options = Options { patch_size: 3, poses: Pose.all }
  expect extend_six(2, 3, options) succeeds
  five = Grid<Bool>.filled_by(3, 2, (x, y) => x == 1 and y == 1)
  expect extend_six(2, 3, Options { ..options, excluded: five }) fails :no_room_for_patch(2, 3)
}

test "a lack of room gives the patch's size in the output, even if its block would be turned" {
  options = Options { patch_size: 3, poses: [:quarter_turn] }
  expect extend_six(3, 2, options) fails :no_room_for_patch(3, 2)
}

test "a repair needs masks that fit, and something to copy" {
  var rng = random.new(1)
  picture = Grid<Int>.filled(6, 4, 0)
  (fits, turned) = (Grid<Bool>.filled(6, 4, true), Grid<Bool>.filled(4, 6, true))
  options = Options { patch_size: 3 }
  expect quilt.repair(picture, turned, options, edit rng, distance) fails :mask_size_differs
  expect quilt.repair(
    picture,
    fits,
    Options { ..options, excluded: turned },
    edit rng,
    distance,
  ) fails :mask_size_differs
  expect quilt.repair(picture, fits, options, edit rng, distance) fails :no_room_for_patch(3, 3)
}

test "a mask that's one cell off in either direction is refused" {
  var rng = random.new(1)
  picture = Grid<Int>.filled(6, 4, 0)
  (width, height) = each((5, 4), (7, 4), (6, 3), (6, 5))
  mask = Grid<Bool>.filled(width, height, false)
  options = Options { patch_size: 3 }
  expect quilt.repair(picture, mask, options, edit rng, distance) fails :mask_size_differs
  masked = Options { ..options, excluded: mask }
  expect quilt.extend(picture, 8, 8, masked, edit rng, distance) fails :mask_size_differs
}

test "an empty list of poses is refused, after the overlap and the masks" {
  (width, height) = each((2, 3), (0, 3), (9, 9))
  options = Options { patch_size: 3, poses: [] }
  (fits, misfit) = (Grid<Bool>.filled(3, 2, true), Grid<Bool>.filled(1, 1, false))
  expect extend_six(width, height, options) fails :no_poses
  expect extend_six(width, height, Options { ..options, overlap: 2 }) fails :overlap_too_large
  expect extend_six(width, height, Options { ..options, excluded: misfit }) fails :mask_size_differs

  var rng = random.new(1)
  picture = Grid<Int>.filled(3, 2, 0)
  expect quilt.repair(picture, fits, options, edit rng, distance) fails :no_poses
  expect quilt.repair(picture, misfit, options, edit rng, distance) fails :mask_size_differs
}

test "too many cells comes before the overlap, and that before a mask, except in a repair" {
  var rng = random.new(1)
  sample = Grid<Int>.filled(4, 4, 0)
  options = Options { patch_size: 3, overlap: 2, excluded: Grid<Bool>.filled(3, 3, false) }
  (target, holes, huge) = (Grid<Int?>.filled(5, 5, none), Grid<Bool>.filled(4, 4, true), 1 << 25)
  expect quilt.extend(sample, 5, 5, options, edit rng, distance) fails :overlap_too_large
  expect quilt.fill(sample, target, options, edit rng, distance) fails :overlap_too_large
  expect quilt.repair(sample, holes, options, edit rng, distance) fails :mask_size_differs
  expect quilt.extend(sample, huge, huge, options, edit rng, distance) fails :too_many_cells
}

test "each refusal says what's wrong" {
  problems: List<quilt.Problem> = [
    :overlap_too_large,
    :mask_size_differs,
    :too_many_cells,
    :no_poses,
    :no_room_for_patch(5, 2),
  ]
  expect problems.map(problem => "{problem}") == [
    "the overlap has to be less than half of patch_size",
    "the mask isn't the same size as the sample",
    "the output has more cells than a list can hold",
    "poses has to list at least one way to lay a block",
    "the sample has no usable block of 5 by 2 cells, so try a smaller patch_size",
  ]
}
