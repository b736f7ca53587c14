// Paints the clay mold as it cracks, and falls away from the bell.
import browser
import random
import /site/src/rules/curve { Point, point }
import ./light
import ./section { stage_width }
import ./solid { Solid, trace_outline }

const columns = 12
const rows = 10
const shard_size = 70.0
const gravity = 1_700.0

// `glow` is how brightly the cracks shine, and `fallen` is how far along the breaking is. Each goes
// from 0 to 1.
pub data Mold { glow: F64, fallen: F64 }

data Shard { corners: List<Point>, center: Point, spin: F64, delay: F64 }

// They tile the whole stage, and each shows whatever part of the clay is under it.
const shards = shatter()

fn shatter() -> List<Shard> {
  var dice = random.new(7)

  // The grid has a point at each shard's corners and halfway along its sides.
  grid = List.filled_by(2 * rows + 1, row => List.filled_by(2 * columns + 1, column => {
    jitter = point(dice.float() - 0.5, dice.float() - 0.5) * 0.95
    (point(F64(column - columns), F64(row - 1)) + jitter) * (shard_size / 2.0)
  }))

  around = [(0, 0), (0, 1), (0, 2), (1, 2), (2, 2), (2, 1), (2, 0), (1, 0)]
  List.filled_by(rows * (columns - 1), i => {
    // Every other row is shifted, as in brickwork.
    (row, column) = (i % rows, i / rows)
    (top, left) = (2 * row, 2 * column + row % 2)
    Shard {
      corners: around.map(((down, across)) => grid[top + down][left + across]),
      center: grid[top + 1][left + 1],
      spin: 5.0 * (dice.float() - 0.5),
      delay: 0.3 * dice.float(),
    }
  })
}

// The canvas has to be blank, since the clay is painted on it first and then lifted off.
pub fn Mold.paint(self, pen: CanvasRenderingContext2D, bell: Solid) {
  Solid { wall: bell.wall, material: light.clay }.paint(pen)
  @paint_cracks(pen)
  if @fallen == 0.0 { return }

  clay = pen.create_pattern(pen.canvas, "no-repeat") else return
  clay.set_transform(pen.get_transform().inverse())
  pen.clear_rect(-stage_width / 2.0, 0, stage_width, stage_width)
  bell.paint(pen)
  pen.fill_style = clay
  for shard in shards { @paint_shard(pen, shard) }
}

fn Mold.paint_cracks(self, pen: CanvasRenderingContext2D) {
  pen.save()
  pen.global_composite_operation = :source_atop
  for (width, color) in [
    (11.0, "rgb(255 80 10 / {0.25 * @glow})"),
    (2.2, "rgb(255 215 120 / {@glow})"),
  ] {
    pen.line_width = width
    pen.stroke_style = color
    for shard in shards {
      trace_outline(pen, shard.corners)
      pen.stroke()
    }
  }

  pen.restore()
}

fn Mold.paint_shard(self, pen: CanvasRenderingContext2D, shard: Shard) {
  time = max(0.0, @fallen - shard.delay)
  center = shard.center + point(shard.center.x * 1.3, gravity * time - 260.0) * time
  pen.save()
  pen.global_alpha = 1.0 - curve.ease(time, 0.0, 0.2) * curve.ease(center.y, 460.0, 570.0)
  pen.translate(center.x, center.y)
  pen.rotate(shard.spin * time)
  pen.translate(-shard.center.x, -shard.center.y)
  trace_outline(pen, shard.corners)
  pen.fill()
  pen.restore()
}
