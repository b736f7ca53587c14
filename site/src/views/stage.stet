// The cast bell, and the pointer that works on it.
import /site/src/bench
import /site/src/lathe
import /site/src/picture/aiming
import /site/src/picture/section { Camera, Section }
import /site/src/rules/bell { Bell }
import /site/src/rules/striking { Spot }
import ./caption { Caption }
import ./highlights { Highlights }
import ./marks { BrushHead, Hanger, Mallet, Motion }
import ./moving_bell { MovingBell }

pub view Stage(bell: Bell) {
  var mallet: Spot? = none
  var mallet_x = 0.0
  live wall = Section(bell, Camera.fitting(bell))

  fn follow(event: PointerEvent) {
    if lathe.held_by is some(id) and id != event.id { return }
    pointer = section.under_pointer(event)
    put_tools_down()
    if lathe.held_by is not none or (bench.chosen is not none and pointer.x > 0.0) {
      lathe.aim(aiming.ring_under(@wall, pointer))
    } else {
      @mallet = aiming.spot_under(@wall, pointer, still_points: bench.still_points)
      @mallet_x = pointer.x
    }
  }

  fn press(event: PointerEvent) {
    if event.button != 0 or lathe.held_by is not none { return }
    follow(event)
    if @mallet is some(spot) { bench.strike(spot) }
    if lathe.next_cut is not none { lathe.press(event.id) }
  }

  fn release(event: PointerEvent) {
    if lathe.held_by == event.id { lathe.lift() }
  }

  // A finger leaves as soon as it lifts, which is too soon to read what its tool had to say.
  fn leave(event: PointerEvent) {
    if not event.touch { put_tools_down() }
  }

  fn put_tools_down() {
    @mallet = none
    lathe.aim(none)
  }

  <MovingBell wall={@wall}/>
  <svg
    id="bell"
    viewBox={section.view_box}
    role="img"
    aria-label="Your bell"
    on.pointerdown={press(event)}
    on.pointermove={follow(event)}
    on.pointerup={release(event)}
    on.pointercancel={release(event)}
    on.pointerleave={leave(event)}
    on.contextmenu={event.prevent_default()}
  >
    <Hanger crown={@wall.outer[0]}/>
    if bench.chosen_tone is some(tone) { <Motion wall={@wall} tone={tone}/> }
    if lathe.advice is some(advice) { <Highlights wall={@wall} advice={advice}/> }
    if lathe.next_cut is some(cut) { <BrushHead wall={@wall} ring={cut.ring}/> }
    if @mallet is some(spot) { <Mallet wall={@wall} spot={spot} x={@mallet_x}/> }
  </svg>
  <Caption bell={bell}/>
}
