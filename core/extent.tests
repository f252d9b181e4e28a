fn run(start: Size, block: Size, count: Size) -> Extent { Extent { file: 1, start, block, count } }

fn span(start: Size, end: Size) -> Span { Span { file: 1, start, end } }

expect run(10, 100, 5).within(span(12, 14)) == run(12, 102, 2)
expect run(10, 100, 5).within(span(0, 99)) == run(10, 100, 5)
expect run(10, 100, 5).within(span(15, 20)) is none
expect run(10, 100, 5).within(Span { file: 2, start: 0, end: 99 }) is none

expect moved([run(12, 100, 2)], span(10, 20), Span { file: 2, start: 0, end: 10 })
  == [Extent { file: 2, start: 2, block: 100, count: 2 }]

test "a splice splits the extent that it lands in, and undoing it joins the parts" {
  whole = [run(0, 100, 10)]
  split = spliced(whole, span(3, 6), [run(4, 500, 1)])
  expect split == [run(0, 100, 3), run(4, 500, 1), run(6, 106, 4)]
  expect spliced(split, span(3, 6), [run(3, 103, 3)]) == whole
}

test "other files' extents are neither cut nor joined" {
  before = Extent { file: 0, start: 0, block: 97, count: 3 }
  after = Extent { file: 2, start: 4, block: 101, count: 3 }
  expect spliced([before, run(0, 7, 9), after], span(0, 9), [run(3, 100, 1)])
    == [before, run(3, 100, 1), after]
}
