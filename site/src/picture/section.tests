import /site/src/rules/samples { tube }

test "a tube's wall is drawn as thick as it is" {
  wall = Section(tube(), Camera { crown_y: 100.0, zoom: 2.0 })
  expect svg_points([wall.outer[10], wall.inner[10]]) == "300.0,300.0 270.0,300.0"
}
