import /site/src/rules/recasting { Note }
import /site/src/rules/samples { drawn, tube }

test "a tube's wall is drawn as thick as it is" {
  wall = Section(tube(), Camera { crown_y: 100.0, zoom: 2.0 })
  expect svg_points([wall.outer[10], wall.inner[10]]) == "300.0,300.0 270.0,300.0"
}

test "a drawn bell is large on the stage, and just as large at any note" (seed: u32, note: Note) {
  bell = drawn(seed) else return
  wall = Section(bell, Camera.fitting(bell))
  (crown, rim) = (wall.outer[0], wall.outer[lip])
  expect rim.y - crown.y >= 250.0 or wall.outer.any(edge => edge.x >= 140.0)
  expect crown.y - 2.5 * crown.x >= 0.0 and rim.y <= 530.0

  recast = recasting.at(bell, note) catch _ { return }
  for ring, edge in Section(recast, Camera.fitting(recast)).outer {
    expect (edge - wall.outer[ring]).length() < 0.1
  }
}
