// The cast bell, and the pointer that works on it.
import /site/src/bench
import /site/src/lathe
import /site/src/picture/aiming
import /site/src/picture/section { Camera, Section }
import /site/src/rules/bell { Bell }
import /site/src/rules/curve { Point }
import ./highlights { Highlights }
import ./marks
import ./moving_bell { MovingBell }

pub view Stage(bell: Bell) {
  var pointer: Point? = none
  live wall = Section(bell, Camera.fitting(bell))
  live spot = if @pointer is some(pointer) {
    aiming.spot_under(@wall, pointer, still_points: bench.still_points)
  } else {
    none
  }

  fn press(event: PointerEvent) {
    if event.button != 0 { return }
    @pointer = section.under_pointer(event)
    if @spot is some(spot) { bench.strike(spot) }
  }

  <MovingBell wall={@wall}/>
  <svg
    id="bell"
    viewBox={section.view_box}
    role="img"
    aria-label="Your bell"
    on.pointerdown={press(event)}
    on.pointermove={@pointer = section.under_pointer(event)}
    on.pointerleave={@pointer = none}
  >
    <marks.Hanger crown={@wall.outer[0]}/>
    if bench.chosen_tone is some(tone) { <marks.Motion wall={@wall} tone={tone}/> }
    if lathe.advice is some(advice) { <Highlights wall={@wall} advice={advice}/> }
    if @pointer is some(pointer) and @spot is some(spot) {
      <marks.Mallet wall={@wall} spot={spot} x={pointer.x}/>
    }
  </svg>
  <p class="caption" role="status">"Strike it high and low."</p>
}
