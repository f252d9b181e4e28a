test divide {
  0, 512, 1024, 256  => Division { head: 0, blocks: 4, tail: 0 }
  10, 266, 1024, 256 => Division { head: 246, blocks: 3, tail: 10 }
  10, 10, 502, 256   => Division { head: 246, blocks: 1, tail: 0 }
  10, 10, 501, 256   => Division { head: 501, blocks: 0, tail: 0 }
  3, 200, 311, 256   => Division { head: 311, blocks: 0, tail: 0 }
  3, 200, 312, 256   => none
  0, 1, 256, 256     => none
  0, 1, 0, 256       => Division { head: 0, blocks: 0, tail: 0 }
}
