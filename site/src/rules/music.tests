test "plain hunt on four is as the ringers' books give it" {
  written = plain_hunt(4).map(order => order.map(place => "{4 - place}").join("")).join(" ")
  expect written == "1234 2143 2413 4231 4321 3412 3142 1324 1234"
}

test "a dash holds the note before it" {
  expect read_tune("3--2") == [Note { place: 2, length: 780ms }, Note { place: 1, length: 260ms }]
}

test "a piece only asks for bells that are there" {
  (piece, bells) = (each(Piece.all), each(0..17))
  expect piece.notes(bells).all(note => 0 <= note.place < bells)
}
