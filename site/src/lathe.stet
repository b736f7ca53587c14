// The tuning brush: where it is, whether it's cutting, and where it would do most.
import ./bench
import ./ringing
import ./rules/bell { Bell, Brush, Cut, RingIndex }
import ./rules/brush_advice { Advice }
import ./rules/pitch
import ./rules/tones { Tone }
import ./rules/true_bell { Goal }
import ./tuner

pub var brush = Brush.fine

// The id of the pointer that's holding the brush against the wall.
pub var held_by: Int? = none

var aimed_at: RingIndex? = none
var refusal: (Bell?, Cut?)? = none

// How far the press of the pointer or the key has got.
type Progress = fresh | cutting | stopped
var progress = Progress.fresh

// The pass that the last press stopped short of, and the tone that it would have taken past true.
data Stop { goal: Goal, bell: Bell, cut: Cut }
var stop: Stop? = none

pub live advice: Advice? = if bench.bell is some(bell) and ringing.chosen is some(partial) {
  brush_advice.advise(bell, partial, @brush)
} else {
  none
}

// The brush can only reach the wall while a tone is chosen, and the bell is open. Nobody else can
// use it while "Tune it for me" has it.
pub live next_cut: Cut? = if ringing.chosen is none or tuner.is_at_work {
  none
} else {
  @aimed_at.map(ring => Cut { ring, brush: @brush })
}

// A refusal shows for as long as it's about this bell and this cut.
pub live was_refused = @refusal == some((bench.bell, @next_cut))

// A stop shows until the brush is let go, and then for as long as it's about the next pass.
pub live stopped_for: Goal? = if @stop is some(stop)
    and (@progress == :stopped or stop == stop_ahead()) {
  stop.goal
} else {
  none
}

// While it's cutting, or has just been refused or stopped, the brush keeps its ring as the wall
// moves.
pub live is_planted =
  @held_by is not none or bench.is_mid_press or @was_refused or @stopped_for is not none

// How many cents the next pass would move a tone, or none if it would be refused.
pub fn forecast(tone: Tone) -> F64? {
  shift = try brush_advice.shift(try bench.bell, tone.partial, try @next_cut)
  pitch.cents_between(tone.millihertz, tone.millihertz + shift)
}

pub fn pick_up(next: Brush) { @brush = next }

pub fn aim(ring: RingIndex?) { @aimed_at = ring }

pub fn press(pointer_id: Int) {
  @held_by = pointer_id
  @progress = :fresh
  make_pass()
}

pub fn lift() {
  @held_by = none
  @progress = :fresh
  bench.end_press()
}

pub fn make_pass() {
  if @progress == :stopped { return }
  cut = @next_cut else return
  @stop = if @progress == :cutting { stop_ahead() } else { none }
  if @stop is not none {
    @progress = :stopped
  } else if bench.shave(cut) {
    @progress = :cutting
  } else {
    @refusal = (bench.bell, @next_cut)
  }
}

// It's none unless the next pass would take the chosen tone past true.
fn stop_ahead() -> Stop? {
  goal = try Goal.all.first_where(goal => goal.partial == ringing.chosen)
  ahead = Stop { goal, bell: try bench.bell, cut: try @next_cut }
  if goal.is_passed_by(ahead.bell, ahead.cut) { ahead } else { none }
}

// Like a held key, the brush pauses before it repeats, so that a click is just one pass.
task keep_shaving {
  run while @held_by is not none

  await sleep(300ms)
  loop {
    make_pass()
    await sleep(90ms)
  }
}

task put_away {
  run while ringing.chosen is none

  lift()
  aim(none)
}

// A button that's let go in another window is never reported.
task lift_on_blur {
  loop {
    await Window.wait_for(["blur"])
    lift()
  }
}
