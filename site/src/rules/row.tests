import ./samples { tube }

fn tubes(count: Size) -> List<Bell> { List.filled_by(count, i => tube(wall: i + 1)) }

fn walls(row: Row) -> List<Int> { row.hung.map(entry => Int(entry.bell.rings[0].wall)) }

test "bells that don't all fit aren't hung" {
  var row = Row()
  expect row.hang(tubes(9))
  expect not row.hang(tubes(8)) and row.free_hooks() == 7
  expect row.hang(tubes(7)) and row.free_hooks() == 0
}

test "a bell can be moved, taken down just once, and put back in its place" {
  var row = Row()
  expect row.hang(tubes(3))
  row.move(0, 2)
  expect walls(row) == [2, 3, 1]
  (taken, place) = row.take_down(2) else panic("it's there")
  expect row.take_down(2) is none and walls(row) == [2, 1]
  expect row.put_back(taken, place) and walls(row) == [2, 3, 1]
}

test "a place past the end of the row means the last" {
  var row = Row()
  expect row.hang(tubes(3))
  row.move(0, 9)
  expect row.put_back(tube(wall: 4), 9) and walls(row) == [2, 3, 1, 4]
}

test "a bell isn't put back in a full row" {
  var row = Row()
  expect row.hang(tubes(16))
  expect not row.put_back(tube(), 0) and row.hung.map(entry => entry.bell) == tubes(16)
}
