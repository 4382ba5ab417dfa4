fn seat(nap: Nap) -> Panel {
  allowances = Allowances { top: 1, right: 2, bottom: 3, left: 4 }
  Panel { name: "seat", width: 60, height: 40, nap, allowances }
}

test "a piece is its panel plus the allowances, and lies sideways if its nap does" {
  expect seat(each(:down, :up)).cut_size() == Point { x: 66, y: 44 }
  expect seat(each(:left, :right)).cut_size() == Point { x: 44, y: 66 }
}

test "a mark lies inside the cut edge, and turns with the panel" {
  mark = Mark { panel: 0, edge: :right, distance: 10 }
  expect seat(:down).mark_in_cut(mark) == Point { x: 64, y: 11 }
  expect seat(:right).mark_in_cut(mark) == Point { x: 33, y: 64 }
  expect seat(:up).mark_in_cut(mark) == Point { x: 2, y: 33 }
  expect seat(:left).mark_in_cut(mark) == Point { x: 11, y: 2 }
}

test "the allowances turn with the panel" {
  expect seat(:down).stitching_in_cut() == Rect { left: 4, top: 1, right: 64, bottom: 41 }
  expect seat(:right).stitching_in_cut() == Rect { left: 3, top: 4, right: 43, bottom: 64 }
}
