// Why a block covers the whole of a tile's core, in any pose.

part of canvas

proof fn core_is_covered<T: Owned + Copy>(
  output: Canvas<T>,
  tile: Tile,
  pose: Pose,
  covered: [Covered],
  at: Position,
) {
  spec width = output.block_shape(pose).0
  spec height = output.block_shape(pose).1

  require output.has_tile(tile), tile.has_in_core(at), covered.size == width * height
  require every spot in covered { output.is_under(tile, pose, spot) }
  require every index, spot in covered { index == spot.down * width + spot.right }

  claim any spot in covered { spot.at == at }

  // Undoing the pose gives the cell of the block that lands there.
  (right, down) =
    pose.unmoved(at.x - tile.columns.start, at.y - tile.rows.start, output.patch_shape())
  spot = covered[down * width + right]
  prove output.is_in_block(pose, spot)
}
