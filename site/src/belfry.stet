// The finished bells, which are kept in the browser.
import widgets/toasts
import ./bench
import ./ringing
import ./rules/bell { Bell }
import ./rules/music { Piece }
import ./rules/octave
import ./rules/row { Hung }
import ./rules/striking
import ./rules/tones
import ./saved_row
import ./sound/speaker { Speaker }

pub live hung: List<Hung> = saved_row.value.hung
pub live free_hooks = saved_row.value.free_hooks()

// How often each bell has rung, by its id. A bell swings when its count changes.
pub var times_rung = Map<Int, Int>()

pub var playing: Piece? = none

pub fn ring(entry: Hung) {
  chord = tones.of(entry.bell)
  @times_rung.get_or_insert(entry.id, 0) += 1
  spot = striking.hung_spot(chord, entry.spot)
  Speaker.play(:noise(:knock))
  Speaker.play(:ring(:hung(entry.id), striking.voices(chord, spot)))
}

pub fn ring_at(hook: Int) {
  if @hung.get(hook) is some(entry) { ring(entry) }
}

// Moves the bench's bell to the row, which leaves the sheet ready for the next.
pub fn hang_bell() {
  finished = copy (bench.bell else return)
  if hang_from_bench([finished]) { ring_at(@hung.size - 1) }
}

pub fn hang_octave() {
  bells = octave.of(bench.bell else return)
    else return toasts.show("This bell is too small or too thin to copy in tune.")
  if hang_from_bench(bells) { ring_from(@hung.size - bells.size) }
}

// Returns false if they don't fit. The bench keeps its copy unless the row has been saved.
fn hang_from_bench(bells: [Bell]) -> Bool {
  last_blow = ringing.last_blow
  if not saved_row.change(it => it.hang(bells, last_blow)) { return false }
  if last_blow is some(spot)
      and bells.any(bell => striking.hung_spot(tones.of(bell), spot) != spot) {
    toasts.show(
      "Its note would be too faint where you last struck it, so it rings in its usual place."
    )
  }

  if not saved_row.has_failed { bench.put(none) }
  true
}

action ring_from(first: Int) {
  restart if running

  for hook in first..@hung.size {
    ring_at(hook)
    await sleep(220ms)
  }
}

// Stops the piece if it's the one that's playing.
pub fn play_or_stop(piece: Piece) {
  @playing = if @playing == piece { none } else { piece }
}

task perform {
  restart on @playing, @hung.size

  piece = @playing else return
  for cue in piece.cues(@hung.size) {
    ring_at(cue.hook)
    await sleep(cue.length)
  }

  @playing = none
}

// The copy is struck as the row strikes it, so that hanging it again keeps the sound.
pub fn copy_to_bench(entry: Hung) {
  bench.put(copy entry.bell)
  ringing.strike(striking.hung_spot(ringing.chord, entry.spot))
}

pub fn move(id: Int, hook: Size) { saved_row.change(it => it.move(id, hook)) }

pub action melt(id: Int) {
  overlap if running

  (melted, hook) = saved_row.change(it => it.take_down(id)) else return
  if not await toasts.show_with_button("The bell is melted down.", "Put it back") { return }
  if saved_row.change(it => it.put_back(melted, hook)) { return }
  copy_to_bench(melted)
  toasts.show("The row is full, so it's on the bench.")
}
