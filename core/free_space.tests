fn used(block: Size, count: Size) -> Extent { Extent { file: 0, start: 0, block, count } }

test "the free space is what the extents leave, lowest first" {
  var free = FreeSpace.around([used(15, 2), used(10, 3)], 10, 20)
  expect free.blocks == 5
  expect free.allocate(9) == Run { block: 13, count: 2 }
  expect free.allocate(1) == Run { block: 17, count: 1 }
  expect free.allocate(9) == Run { block: 18, count: 2 }
  expect free.blocks == 0
}

test "a block with two owners, or outside the data blocks, is damage" {
  other = each(used(12, 1), used(9, 1), used(19, 2))
  expect FreeSpace.around([used(10, 3), other], 10, 20) fails VolumeError.damaged(_)
}

test "runs that are released in any order join up" {
  var free = FreeSpace.around([used(0, 6)], 0, 6)
  for block in each([0, 2, 4], [4, 2, 0], [0, 4, 2]) { free.release(Run { block, count: 2 }) }
  expect free.allocate(9) == Run { block: 0, count: 6 }
}
