const ten_to_twenty = Range { from: 10, to: 20 }

test "neighbors are joined, and a width that's alone is a range of one" {
  parts = ten_to_twenty.parts_where(width => width is 9..=12 | 14 | 19..=21)
  expect parts.map(part => (part.from, part.to)) == [(10, 12), (14, 14), (19, 20)]
  expect parts.map(part => part.count()) == [3, 1, 2]
}

expect ten_to_twenty.parts_where(_ => false).is_empty()
expect ten_to_twenty.parts_where(_ => true) == [ten_to_twenty]
