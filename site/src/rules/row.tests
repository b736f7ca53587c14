import ./samples { tube }

fn tubes(count: Size) -> List<Bell> { List.filled_by(count, i => tube(wall: i + 1)) }

fn walls(row: Row) -> List<Int> { row.hung.map(entry => Int(entry.bell.rings[0].wall)) }

test "bells that don't all fit aren't hung" {
  var row = Row()
  expect row.hang(tubes(9), none)
  expect not row.hang(tubes(8), none) and row.free_hooks() == 7
  expect row.hang(tubes(7), none) and row.free_hooks() == 0
}

test "a bell can be moved, taken down just once, and put back on its hook" {
  var row = Row()
  expect row.hang(tubes(3), none)
  row.move(0, 2)
  expect walls(row) == [2, 3, 1]
  (taken, hook) = row.take_down(2) else panic("it's there")
  expect row.take_down(2) is none and walls(row) == [2, 1]
  expect row.put_back(taken, hook) and walls(row) == [2, 3, 1]
}

test "a hook past the end of the row means the last" {
  var row = Row()
  expect row.hang(tubes(3), none)
  row.move(0, 9)
  expect row.put_back(Hung { id: 0, bell: tube(wall: 4) }, 9) and walls(row) == [2, 3, 1, 4]
}

test "a bell isn't put back in a full row" {
  var row = Row()
  expect row.hang(tubes(16), none)
  expect not row.put_back(Hung { id: 0, bell: tube() }, 0)
    and row.hung.map(entry => entry.bell) == tubes(16)
}

test "each bell keeps its own spot when it's moved, put back or given a new id" {
  (low, high) = (Spot.on_ring(30), Spot { ring: 7, part: 1, whole: 3 })
  var row = Row { next_id: each(0, last_safe_id) }
  expect row.hang(tubes(2), low) and row.hang([tube(wall: 3)], none)
  expect row.hang([tube(wall: 4)], high)
  row.move(row.hung[3].id, 1)
  (taken, hook) = row.take_down(row.hung[1].id) else panic("it's there")
  expect row.put_back(taken, hook) and walls(row) == [1, 4, 2, 3]
  expect row.hung.map(entry => entry.spot) == [some(low), some(high), some(low), none]
}
