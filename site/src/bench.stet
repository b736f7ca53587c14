// The bell that's being worked on.
import extra/undo { History }
import ./picture/ripples { Sounding }
import ./rules/bell { Bell, Cut }
import ./rules/curve { Point }
import ./rules/founding
import ./rules/recasting { Note }
import ./rules/striking { Spot, Voice }
import ./rules/tones { Partial, Tone, full_sway }
import ./sound/speaker { Speaker }
import ./tuner

// While there's none, the page shows the sheet to draw on.
pub var bell: Bell? = none

pub var history = History<Bell?>.new(max_steps: 200)

// All the passes of one press of the brush are one step to undo.
pub var is_mid_stroke = false

// While the bell is still in its mold, this is where on the sheet its crown was drawn.
pub var casting_at: F64? = none

// The bell that's seen and heard.
pub live shown: Bell? = tuner.replayed_bell else @bell

pub var chosen: Partial? = none
pub var last_blow: Spot? = none
pub var sounding: List<Sounding> = []
pub var times_rung = 0

pub live is_open = @chosen is not none or tuner.is_replaying

pub live chord: List<Tone> = if @shown is some(bell) { tones.of(bell) } else { [] }
pub live chosen_tone: Tone? = @chord.first_where(tone => tone.partial == @chosen)

// The chosen tone's still points, from the crown down.
pub live still_points: List<Spot> = if @chosen_tone is some(tone) {
  striking.still_points(tone)
} else {
  []
}

pub fn cast(stroke: [Point]) {
  made = founding.cast(stroke)
  put(made.bell)
  @casting_at = made.crown_y
}

pub fn finish_casting() {
  @casting_at = none
  strike_usual_spot()
}

pub fn put(next: Bell?) {
  @history.change(edit @bell, it => it = copy next)
  @chosen = none
  settle()
}

// Puts a saved bell on the bench, which isn't a step to undo.
pub fn restore(saved: Bell?) {
  @bell = saved
  settle()
}

pub fn recast(note: Note) {
  put(recasting.at(@bell else return, note))
  strike_usual_spot()
}

pub live can_undo = tuner.is_searching or @history.can_undo()

// The tuner's search isn't a step yet, but it's the last thing that was asked for.
pub fn undo() {
  if tuner.is_searching { return tuner.call_off() }
  if @history.undo(edit @bell) { settle() }
}

pub fn redo() {
  if @history.redo(edit @bell) { settle() }
}

// Ends whatever was going on with the bell that was here before.
fn settle() {
  @casting_at = none
  tuner.call_off()
  if @bell is none { @chosen = none }
  end_stroke()
  hush()
}

pub fn strike(spot: Spot) {
  @last_blow = spot
  @sounding = @chord.map(tone => Sounding { tone, loudness: striking.loudness(tone, spot) })
  @times_rung += 1
  Speaker.play(:noise(:knock))
  Speaker.play(:ring(:bench, striking.voices(@chord, spot)))
}

pub fn strike_usual_spot() { strike(striking.usual_spot(@chord)) }

// Plays the tone by itself. Choosing it again puts it down.
pub fn choose(tone: Tone) {
  if @chosen == tone.partial { return choose_none() }
  @chosen = tone.partial
  @sounding = [Sounding { tone, loudness: full_sway }]
  @times_rung += 1
  Speaker.play(:ring(:bench, [Voice { millihertz: tone.millihertz, loudness: full_sway }]))
}

pub fn choose_none() { @chosen = none }

// Goes to the next one up each time, and takes the crown only if there's no other.
pub fn strike_still_point() {
  spots = if @still_points.size > 1 { @still_points[1..].reversed() } else { copy @still_points }
  next = (spots.find_where(spot => spot == @last_blow) else -1) + 1
  strike(spots.get(next) else spots.first() else return)
}

// Returns false if the cut is refused. The chosen tone sings, so that it can be tuned by ear.
pub fn shave(cut: Cut) -> Bool {
  after = @bell?.shaved(cut) else return false
  if not @is_mid_stroke { @history.record(@bell) }
  @is_mid_stroke = true
  @bell = after
  hush()
  Speaker.play(:noise(:scrape))
  if @chosen_tone is some(tone) { Speaker.play(:sing(tone.millihertz)) }
  true
}

pub fn end_stroke() { @is_mid_stroke = false }

// The last blow says nothing true about a bell that has changed.
fn hush() {
  if not @sounding.is_empty() { Speaker.play(:ring(:bench, [])) }
  @last_blow = none
  @sounding = []
}
