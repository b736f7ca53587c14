// The bell that's being worked on.
import ./picture/ripples { Sounding }
import ./rules/bell { Bell, Cut, lip }
import ./rules/curve { Point }
import ./rules/founding
import ./rules/striking { Spot, Voice }
import ./rules/tones { Partial, Tone, full_sway }
import ./sound/speaker { Speaker }

// While there's none, the page shows the sheet to draw on.
pub var bell: Bell? = none

// While the bell is still in its mold, this is where on the sheet its crown was drawn.
pub var casting_at: F64? = none

pub var chosen: Partial? = none
pub var last_blow: Spot? = none
pub var sounding: List<Sounding> = []
pub var times_rung = 0

pub live chord: List<Tone> = if @bell is some(bell) { tones.of(bell) } else { [] }
pub live chosen_tone: Tone? = @chord.first_where(tone => tone.partial == @chosen)

// The chosen tone's still points, from the crown down.
pub live still_points: List<Spot> = if @chosen_tone is some(tone) {
  striking.still_points(tone)
} else {
  []
}

pub fn cast(stroke: [Point]) {
  made = founding.cast(stroke)
  put(made.bell)
  @casting_at = made.crown_y
}

pub fn finish_casting() {
  @casting_at = none
  strike(Spot.on_ring(lip))
}

pub fn put(next: Bell?) {
  @bell = next
  @casting_at = none
  @chosen = none
  hush()
}

pub fn strike(spot: Spot) {
  @last_blow = spot
  @sounding = @chord.map(tone => Sounding { tone, loudness: striking.loudness(tone, spot) })
  @times_rung += 1
  Speaker.play(:noise(:knock))
  Speaker.play(:ring(:bench, striking.voices(@chord, spot)))
}

// Plays the tone by itself. Choosing it again puts it down.
pub fn choose(tone: Tone) {
  if @chosen == tone.partial { return choose_none() }
  @chosen = tone.partial
  @sounding = [Sounding { tone, loudness: full_sway }]
  @times_rung += 1
  Speaker.play(:ring(:bench, [Voice { millihertz: tone.millihertz, loudness: full_sway }]))
}

pub fn choose_none() { @chosen = none }

// Goes to the next one up each time, and takes the crown only if there's no other.
pub fn strike_still_point() {
  spots = if @still_points.size > 1 { @still_points[1..].reversed() } else { copy @still_points }
  next = (spots.find_where(spot => spot == @last_blow) else -1) + 1
  strike(spots.get(next) else spots.first() else return)
}

// Returns false if the cut is refused. The chosen tone sings, so that it can be tuned by ear.
pub fn shave(cut: Cut) -> Bool {
  after = @bell?.shaved(cut) else return false
  @bell = after
  hush()
  Speaker.play(:noise(:scrape))
  if @chosen_tone is some(tone) { Speaker.play(:sing(tone.millihertz)) }
  true
}

// The last blow says nothing true about a bell that has changed.
fn hush() {
  if not @sounding.is_empty() { Speaker.play(:ring(:bench, [])) }
  @last_blow = none
  @sounding = []
}
