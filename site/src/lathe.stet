// The tuning brush: where it is, whether it's cutting, and where it would do most.
import ./bench
import ./rules/bell { Bell, Brush, Cut, RingIndex }
import ./rules/pitch
import ./rules/tones { Tone }
import ./rules/tuning { Advice }

pub var brush = Brush.fine

// The id of the pointer that's holding the brush against the wall.
pub var held_by: Int? = none

var aimed_at: RingIndex? = none
var refusal: (Bell?, Cut?)? = none

pub live advice: Advice? = if bench.bell is some(bell) and bench.chosen is some(partial) {
  tuning.advise(bell, partial, @brush)
} else {
  none
}

// The brush can only reach the wall while a tone is chosen, and the bell is open.
pub live next_cut: Cut? = if bench.chosen is none {
  none
} else {
  @aimed_at.map(ring => Cut { ring, brush: @brush })
}

// A refusal shows for as long as it's about this bell and this cut.
pub live was_refused = @refusal == some((bench.bell, @next_cut))

// While it's cutting or has just been refused, the brush keeps its ring as the wall moves.
pub live is_planted = @held_by is not none or bench.is_mid_stroke or @was_refused

// How many cents the next pass would move a tone, or none if it would be refused.
pub fn forecast(tone: Tone) -> F64? {
  shift = try tuning.shift(try bench.bell, tone.partial, try @next_cut)
  pitch.cents_between(tone.millihertz, tone.millihertz + shift)
}

pub fn pick_up(next: Brush) { @brush = next }

pub fn aim(ring: RingIndex?) { @aimed_at = ring }

pub fn press(pointer_id: Int) {
  @held_by = pointer_id
  make_pass()
}

pub fn lift() {
  @held_by = none
  bench.end_stroke()
}

pub fn make_pass() {
  if @next_cut is some(cut) and not bench.shave(cut) { @refusal = (bench.bell, @next_cut) }
}

// Like a held key, the brush pauses before it repeats, so that a click is just one pass.
task keep_shaving {
  run while @held_by is not none

  await sleep(300ms)
  loop {
    make_pass()
    await sleep(90ms)
  }
}

task put_away {
  run while bench.chosen is none

  lift()
  aim(none)
}

// A button that's let go in another window is never reported.
task lift_on_blur {
  loop {
    await Window.wait_for(["blur"])
    lift()
  }
}
