// The cast bell, and the pointer and the keys that work on it.
import /site/src/lathe
import /site/src/picture/aiming
import /site/src/picture/section { Camera, Section }
import /site/src/ringing
import /site/src/rules/bell { Bell, RingIndex, lip }
import /site/src/rules/curve { Point }
import /site/src/rules/striking { Spot }
import /site/src/tuner
import ./caption { Caption }
import ./highlights { Highlights }
import ./marks { BrushAtWork, BrushHead, Hanger, Mallet, Motion }
import ./mouse
import ./moving_bell { MovingBell }

// A hand that's held still wanders by up to this many of the screen's pixels.
const tremor = 3.0

// Where the pointer is, and where it was when it put the brush on its ring.
data Hand { pointer: Point, aimed_from: Point }

pub view Stage(bell: Bell) {
  var mallet: Spot? = none
  var mallet_x = 0.0
  var keyed_ring: RingIndex = lip

  // It's none unless the pointer has the brush.
  var hand: Hand? = none
  live wall = Section(bell, Camera.fitting(bell))
  live struck_still_point: Spot? =
    ringing.still_points.first_where(spot => spot == ringing.last_blow)

  // A finger or the keys leave their tool on the bell, where it would hide the button's blow.
  task make_way {
    restart on ringing.times_rung

    if @struck_still_point is some(spot) and @mallet != spot { put_tools_down() }
  }

  // Shaving and Undo move the inside, so another ring may come to be under a resting pointer.
  task follow_wall {
    run while not lathe.is_planted
    restart on @wall

    if lathe.next_cut is not none and @hand is some(hand) { aim_brush(hand.pointer) }
  }

  fn aim_brush(pointer: Point) {
    @hand = Hand { pointer, aimed_from: pointer }
    lathe.aim(aiming.ring_under(@wall, pointer))
  }

  fn follow(event: PointerEvent) {
    if lathe.held_by is some(id) and id != event.id { return }
    pointer = section.under_pointer(event)
    if lathe.is_planted and @hand?.aimed_from is some(start) {
      @hand = Hand { pointer, aimed_from: start }
      if (pointer - start).length() * event.width / section.stage_width <= tremor { return }
    }

    put_tools_down()
    if lathe.held_by is not none or (ringing.chosen is not none and pointer.x > 0.0) {
      aim_brush(pointer)
    } else {
      @mallet = aiming.spot_under(@wall, pointer, still_points: ringing.still_points)
      @mallet_x = pointer.x
    }
  }

  fn press(event: PointerEvent) {
    if event.button != 0 or lathe.held_by is not none { return }
    follow(event)
    if @mallet is some(spot) { ringing.strike(spot) }
    if lathe.next_cut is not none { lathe.press(event.id) }
  }

  fn release(event: PointerEvent) {
    if lathe.held_by == event.id { lathe.lift() }
  }

  // A finger leaves as soon as it lifts, which is too soon to read what its tool had to say.
  fn leave(event: PointerEvent) {
    if not event.touch { put_tools_down() }
  }

  fn move_by_keys(rings: Int, wants_brush: Bool) {
    @keyed_ring = (@keyed_ring + rings).clamp(0, lip)
    put_tools_down()
    if wants_brush and ringing.chosen is not none {
      lathe.aim(@keyed_ring)
    } else {
      @mallet = Spot.on_ring(@keyed_ring)
      @mallet_x = -@wall.outer[@keyed_ring].x
    }
  }

  fn use_tool() {
    if lathe.next_cut is none {
      return ringing.strike(@mallet else Spot.on_ring(@keyed_ring))
    }

    lathe.make_pass()
  }

  fn put_tools_down() {
    @mallet = none
    @hand = none
    lathe.aim(none)
  }

  <MovingBell wall={@wall}/>
  <svg
    id="bell"
    viewBox={section.view_box}
    role="application"
    tabindex="0"
    aria-label="Your bell. The arrow keys aim, and Enter strikes or shaves."
    on.pointerdown={press(event)}
    on.pointermove={
      if mouse.is_let_go(event) { release(event) }
      follow(event)
    }
    on.pointerup={release(event)}
    on.lostpointercapture={if mouse.is_let_go(event) { release(event) }}
    on.pointercancel={release(event)}
    on.pointerleave={leave(event)}
    on.keydown.up.prevent={move_by_keys(-1, lathe.next_cut is not none)}
    on.keydown.down.prevent={move_by_keys(1, lathe.next_cut is not none)}
    on.keydown.left.prevent={move_by_keys(0, false)}
    on.keydown.right.prevent={move_by_keys(0, true)}
    on.keydown.enter={use_tool()}
    on.keyup={if event.key == "Enter" { lathe.lift() }}
    on.blur={lathe.lift()}
    on.contextmenu={event.prevent_default()}
  >
    <Hanger crown={@wall.outer[0]}/>
    if ringing.chosen_tone is some(tone) { <Motion wall={@wall} tone={tone}/> }
    if lathe.advice is some(advice) { <Highlights wall={@wall} advice={advice}/> }
    if lathe.next_cut is some(cut) { <BrushHead wall={@wall} ring={cut.ring}/> }
    if tuner.next_cut is some(cut) { <BrushAtWork wall={@wall} ring={cut.ring}/> }
    if @mallet is some(spot) {
      <Mallet wall={@wall} spot={spot} x={@mallet_x}/>
    } else if @struck_still_point is some(spot) {
      <Mallet wall={@wall} spot={spot} x={-0.6 * @wall.outer[spot.ring].x}/>
    }
  </svg>
  <Caption bell={bell}/>
}
