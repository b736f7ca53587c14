// The bell that's being worked on.
import json { Json }
import storage
import extra/undo { History }
import ./crash_proof
import ./picture/ripples { Sounding }
import ./rules/bell { Bell, Cut }
import ./rules/curve { Point }
import ./rules/founding
import ./rules/recasting { Note }
import ./rules/striking { Spot, Voice }
import ./rules/tones { Partial, Tone, full_sway }
import ./rules/tuner_check { Way }
import ./sound/speaker { Speaker }
import ./this_tab

// `changes` counts a tab's changes to its bench, and `tab` is the id of the one that made the last.
data Kept is Json { bell: Bell? = none, changes: Int = 0 }
data Last is Json { bell: Bell? = none, changed_ms: Int = 0, tab: Text? = none, changes: Int = 0 }

const bench_key = "bench"

// Each tab has its own bench, which outlasts a reload.
live kept = storage.slot(bench_key, Kept {}, area: :session)

// A new tab starts with the bench that was changed last, in whichever tab.
live last = storage.slot("last-bench", Last {}, area: :unsent, on.outside_change: catch_up())

// When this tab opened, if it's new and its bench is still as it came.
var new_since_ms: Int? = none

var came_unreadable = false
pub live is_unreadable = @kept.is_unreadable or @came_unreadable

// While there's none, the page shows the sheet to draw on.
pub var bell: Bell? = @kept.value.bell

pub var history = History<Bell?>.new(max_steps: 200)

// All the passes of one press of the brush are one step to undo.
pub var is_mid_stroke = false

// While the bell is still in its mold, this is where on the sheet its crown was drawn.
pub var casting_at: F64? = none

// "Tune it for me" first seeks a way, and leaves the bell alone. Then the bench gets the true bell
// in one step, and only the page goes through the passes. So no half-tuned bell can be kept.
pub data Replay { way: Way, length: Duration, passes_made: Size = 0 }
pub var is_seeking = false
pub var replay: Replay? = none
pub live is_being_tuned = @is_seeking or @replay is not none

// The bell that's seen and heard.
pub live shown: Bell? = if @replay is some(replay) {
  replay.way.partway(replay.passes_made)
} else {
  @bell
}

pub var chosen: Partial? = none
pub var last_blow: Spot? = none
pub var sounding: List<Sounding> = []
pub var times_rung = 0

pub live is_open = @chosen is not none or @replay is not none

pub live chord: List<Tone> = if @shown is some(bell) { tones.of(bell) } else { [] }
pub live chosen_tone: Tone? = @chord.first_where(tone => tone.partial == @chosen)

// The chosen tone's still points, from the crown down.
pub live still_points: List<Spot> = if @chosen_tone is some(tone) {
  striking.still_points(tone)
} else {
  []
}

task open {
  if Storage.get(:session, bench_key) is none {
    // Even a clean sheet is the tab's own. It bypasses the slot, since failing needs no notice.
    _ = Storage.set(:session, bench_key, json.encode(Kept {}))
    @new_since_ms = Clock.now().ms()
    take_last()
  }

  recover_own_change()

  // An earlier version of the page may have left a bell here, and remembered no last bench.
  await sleep(crash_proof.recovery_time)
  if @bell is not none and @last.found is none and not @last.is_unreadable { save_as_last() }
}

task keep {
  restart on @bell

  if @bell == @kept.value.bell { return }
  (@new_since_ms, @came_unreadable) = (none, false)
  @kept.set(Kept { bell: @bell, changes: @kept.value.changes.checked_add(1) else 0 })
  save_as_last()
}

fn save_as_last() {
  changes = @kept.value.changes
  @last.set(Last { bell: @bell, changed_ms: Clock.now().ms(), tab: this_tab.id, changes })
}

fn take_last() {
  (@bell, @came_unreadable) = (@last.value.bell, @last.is_unreadable)
  if @bell != @kept.value.bell { @kept.set(Kept { ..@kept.value, bell: @bell }) }
  settle()
}

// A crash can take a minute of changes from a tab's own bench, but the last bench outlasts it.
fn recover_own_change() {
  if @last.value.tab != this_tab.id or @kept.is_unreadable { return }
  if @last.value.changes <= @kept.value.changes { return }
  @kept.set(Kept { bell: @last.value.bell, changes: @last.value.changes })
  take_last()
}

// What a crash took is put back a moment after the page opens. Unlike another tab's change, it's
// older than this tab, unless the clock has been set back.
fn catch_up() {
  recover_own_change()
  opened_ms = @new_since_ms.take() else return
  if @last.value.changed_ms < opened_ms <= Clock.now().ms() { take_last() }
}

pub fn cast(stroke: [Point]) {
  made = founding.cast(stroke)
  put(made.bell)
  @casting_at = made.crown_y
}

pub fn finish_casting() {
  @casting_at = none
  strike(striking.usual_spot(@chord))
}

pub fn put(next: Bell?) {
  @history.change(edit @bell, it => it = copy next)
  @chosen = none
  settle()
}

pub fn recast(note: Note) {
  put(recasting.at(@bell else return, note))
  strike(striking.usual_spot(@chord))
}

pub fn set_seeking(is_on: Bool) { @is_seeking = is_on }

pub fn make_true(way: Way, replay_length: Duration) {
  if @bell != way.before { return }
  put(copy way.after)
  @replay = Replay { way, length: max(replay_length, 1ms) }
}

pub fn replay_to(passes_made: Size) {
  if edit @replay is some(replay) { replay.passes_made = passes_made }
}

pub fn finish_replay() {
  if @replay.take() is not none { strike(striking.usual_spot(@chord)) }
}

// Closes the bell, whether it's being tuned by hand or not.
pub fn stop_tuning() {
  @is_seeking = false
  finish_replay()
  choose_none()
}

pub live can_undo = @is_seeking or @history.can_undo()

// A tuning that's still being sought isn't a step yet, but it's the last thing that was asked for.
pub fn undo() {
  if @is_seeking { return set_seeking(false) }
  if @history.undo(edit @bell) { settle() }
}

pub fn redo() {
  if @history.redo(edit @bell) { settle() }
}

// Ends whatever was going on with the bell that was here before.
fn settle() {
  (@casting_at, @is_seeking, @replay) = (none, false, none)
  if @bell is none { @chosen = none }
  end_stroke()
  hush()
}

pub fn strike(spot: Spot) {
  @last_blow = spot
  @sounding = @chord.map(tone => Sounding { tone, loudness: striking.loudness(tone, spot) })
  @times_rung += 1
  Speaker.play(:noise(:knock))
  Speaker.play(:ring(:bench, striking.voices(@chord, spot)))
}

// Plays the tone by itself. Choosing it again puts it down.
pub fn choose(tone: Tone) {
  if @chosen == tone.partial { return choose_none() }
  @chosen = tone.partial
  @sounding = [Sounding { tone, loudness: full_sway }]
  @times_rung += 1
  Speaker.play(:ring(:bench, [Voice { millihertz: tone.millihertz, loudness: full_sway }]))
}

pub fn choose_none() { @chosen = none }

// Goes to the next one up each time, and takes the crown only if there's no other.
pub fn strike_still_point() {
  spots = if @still_points.size > 1 { @still_points[1..].reversed() } else { copy @still_points }
  next = (spots.find_where(spot => spot == @last_blow) else -1) + 1
  strike(spots.get(next) else spots.first() else return)
}

// Returns false if the cut is refused. The chosen tone sings, so that it can be tuned by ear.
pub fn shave(cut: Cut) -> Bool {
  after = @bell?.shaved(cut) else return false
  if not @is_mid_stroke { @history.record(@bell) }
  @is_mid_stroke = true
  @bell = after
  hush()
  Speaker.play(:noise(:scrape))
  if @chosen_tone is some(tone) { Speaker.play(:sing(tone.millihertz)) }
  true
}

pub fn end_stroke() { @is_mid_stroke = false }

// The last blow says nothing true about a bell that has changed.
fn hush() {
  if not @sounding.is_empty() { Speaker.play(:ring(:bench, [])) }
  @last_blow = none
  @sounding = []
}
