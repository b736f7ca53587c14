// How the bell on the bench sounds: its tones, the one that's chosen, and its last blow.
import ./bench
import ./picture/ripples { Sounding }
import ./rules/striking { Spot, Voice }
import ./rules/tones { Partial, Tone, full_sway }
import ./sound/speaker { Speaker }

pub var chosen: Partial? = none
pub var last_blow: Spot? = none
pub var sounding: List<Sounding> = []
pub var times_rung = 0

pub live chord: List<Tone> = if bench.shown is some(bell) { tones.of(bell) } else { [] }
pub live chosen_tone: Tone? = @chord.first_where(tone => tone.partial == @chosen)

// The chosen tone's still points, from the crown down.
pub live still_points: List<Spot> = if @chosen_tone is some(tone) {
  striking.still_points(tone)
} else {
  []
}

pub fn strike(spot: Spot) {
  @last_blow = spot
  @sounding = @chord.map(tone => Sounding { tone, loudness: striking.loudness(tone, spot) })
  @times_rung += 1
  Speaker.play(:noise(:knock))
  Speaker.play(:ring(:bench, striking.voices(@chord, spot)))
}

pub fn strike_usual_spot() { strike(striking.usual_spot(@chord)) }

// Goes to the next one up each time, and takes the crown only if there's no other.
pub fn strike_still_point() {
  spots = if @still_points.size > 1 { @still_points[1..].reversed() } else { copy @still_points }
  next = (spots.find_where(spot => spot == @last_blow) else -1) + 1
  strike(spots.get(next) else spots.first() else return)
}

// Plays the tone by itself. Choosing it again puts it down.
pub fn choose(tone: Tone) {
  if @chosen == tone.partial { return choose_none() }
  @chosen = tone.partial
  @sounding = [Sounding { tone, loudness: full_sway }]
  @times_rung += 1
  Speaker.play(:ring(:bench, [Voice { millihertz: tone.millihertz, loudness: full_sway }]))
}

pub fn choose_none() { @chosen = none }

// The sound of a pass of the brush. The chosen tone sings, so that it can be tuned by ear.
pub fn scrape() {
  Speaker.play(:noise(:scrape))
  if @chosen_tone is some(tone) { Speaker.play(:sing(tone.millihertz)) }
}

// The last blow says nothing true about a bell that has changed.
pub fn hush() {
  if not @sounding.is_empty() { Speaker.play(:ring(:bench, [])) }
  @last_blow = none
  @sounding = []
}
