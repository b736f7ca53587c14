// The sheet that the side of a bell is drawn on.
import /site/src/bench
import /site/src/picture/section { svg_points, tilt }
import /site/src/rules/curve { Point }
import /site/src/rules/founding { Flaw }
import /site/src/rules/patterns { Pattern }
import /site/src/rules/sheet { on_sheet, sheet_bottom, sheet_radius, sheet_top }
import ./mouse

const example = Pattern.church.stroke()

table explain(flaw: Flaw) -> Str {
  :too_short  => "That's too short for a bell. Draw further down."
  :too_narrow => "That's too narrow for a bell. Swing out from the center line."
}

pub view Sheet() {
  var stroke: List<Point> = []
  var pointer_id: Int? = none
  var flaw: Flaw? = none

  fn begin(event: PointerEvent) {
    if event.button != 0 or @pointer_id is not none { return }
    (@pointer_id, @flaw) = (event.id, none)
    extend(event)
  }

  fn follow(event: PointerEvent) {
    if mouse.is_let_go(event) { finish(event) } else { extend(event) }
  }

  fn extend(event: PointerEvent) {
    if @pointer_id == event.id { @stroke.push(on_sheet(section.under_pointer(event))) }
  }

  fn finish(event: PointerEvent) {
    if @pointer_id != event.id { return }
    bench.cast(@stroke) catch found { @flaw = found }
    abandon(event)
  }

  fn abandon(event: PointerEvent) {
    if @pointer_id != event.id { return }
    @pointer_id = none
    @stroke.clear()
  }

  <svg
    id="sheet"
    viewBox={section.view_box}
    role="img"
    aria-label="A sheet to draw the side of a bell on"
    on.pointerdown={begin(event)}
    on.pointermove={follow(event)}
    on.pointerup={finish(event)}
    on.lostpointercapture={if mouse.is_let_go(event) { finish(event) }}
    on.pointercancel={abandon(event)}
  >
    <rect
      x={-sheet_radius}
      y={sheet_top}
      width={2.0 * sheet_radius}
      height={sheet_bottom - sheet_top}
      rx="14"
    />
    <line class="axis" y1={sheet_top - 20.0} y2={sheet_bottom}/>
    if @pointer_id is none {
      <g class="example"><Sweep stroke={example}/></g>
    } else if @stroke.size >= 2 {
      <g class="drawn"><Sweep stroke={@stroke}/></g>
    }
  </svg>
  if @flaw is some(flaw) {
    <p class="caption refusal" role="alert">{explain(flaw)}</p>
  } else if @pointer_id is none {
    <p class="caption">"Draw one side of a bell here, from its crown to its lip."</p>
  } else {
    <p class="caption">"Let go to cast it."</p>
  }
}

// A stroke, with a hint of the rings that it will be spun into.
view Sweep(stroke: List<Point>) {
  for i, point in curve.resampled(stroke, 24) key i {
    <ellipse
      cy={point.y}
      rx={point.x.abs()}
      ry={point.x.abs() * tilt}
      style.animation-delay="{i * 100}ms"
    />
  }
  <polyline class="mirror" pathLength="1" points={svg_points(curve.mirrored(stroke))}/>
  <polyline class="ink" pathLength="1" points={svg_points(stroke)}/>
}
