test "plain hunt on four is as the ringers' books give it" {
  written = plain_hunt(4).map(order => order.map(hook => "{4 - hook}").join("")).join(" ")
  expect written == "1234 2143 2413 4231 4321 3412 3142 1324 1234"
}

test "a dash holds the note before it" {
  expect read_tune("3--2") == [Cue { hook: 2, length: 780ms }, Cue { hook: 1, length: 260ms }]
}

test "a piece only asks for bells that are there" {
  (piece, bells) = (each(Piece.all), each(0..17))
  expect piece.cues(bells).all(cue => 0 <= cue.hook < bells)
}
