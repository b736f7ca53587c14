// "Tune it for me". It first searches for a way, and leaves the bell alone. Then the bench gets the
// true bell in one step, and the page only replays the passes. So no half-tuned bell can be kept.
import worker
import ./bench
import ./frames
import ./ringing
import ./rules/bell { Bell, Cut }
import ./rules/true_bell
import ./rules/tuner_check { Way }
import ./sound/speaker { Speaker }

// The replay takes less than usual if the search has used up the time.
const usual_replay = 2.5s
const time_allowed = 4.5s

data Replay { way: Way, length: Duration, passes_made: Size = 0 }
pub type Setback = no_way | not_loaded

pub var is_searching = false
var replay: Replay? = none
var last_setback: (Bell, Setback)? = none

pub live is_replaying = @replay is not none
pub live is_at_work = @is_searching or @is_replaying

// The bell as far as the replay has got, and the pass that comes next.
pub live replayed_bell: Bell? = @replay.map(it => it.way.partway(it.passes_made))
pub live next_cut: Cut? = if @replay is some(it) { it.way.passes.get(it.passes_made) } else { none }

// A setback shows for as long as it's about this bell.
pub live setback: Setback? = if @last_setback is some((bell, why)) and bench.bell == bell {
  why
} else {
  none
}

pub fn start() {
  if true_bell.is_true(bench.bell else return) { return }
  (@last_setback, @is_searching) = (none, true)
}

// Calls off the search, or ends the replay by striking the true bell.
pub fn finish() {
  was_replaying = @is_replaying
  call_off()
  if was_replaying { ringing.strike_usual_spot() }
}

// Stops without a sound.
pub fn call_off() { (@is_searching, @replay) = (false, none) }

// It runs in a worker, so that the page doesn't freeze.
task search {
  run while @is_searching

  bell = copy (bench.bell else return)
  started = Clock.monotonic()
  answer = await worker.run(() => tuner_check.find_way(bell))
  @is_searching = false
  match answer {
    some(some(way)) => make_true(way, time_allowed - (Clock.monotonic() - started))
    some(none) => @last_setback = (bell, :no_way)
    none => @last_setback = (bell, :not_loaded)
  }
}

fn make_true(way: Way, time_left: Duration) {
  if bench.bell != way.before { return }
  bench.put(copy way.after)
  @replay = Replay { way, length: max(min(usual_replay, time_left), 1ms) }
}

// A hidden tab gets no frames, so the replay ends when either its picture or its sound does.
task play_replay {
  run while @is_replaying

  (passes, length) = @replay.map(it => (it.way.passes.size, it.length)) else return
  await race(() => show_passes(passes, length), () => scrape_for(length))
  finish()
}

fn show_passes(passes: Size, length: Duration) {
  seconds = F64(length.ms()) / 1000.0
  await frames.animate(seconds, elapsed => {
    made = (F64(passes) * elapsed / seconds).to_int_clamped(0, passes)
    if edit @replay is some(replay) { replay.passes_made = made }
  })
}

fn scrape_for(length: Duration) {
  started = Clock.monotonic()
  loop {
    await sleep(90ms)
    if Clock.monotonic() - started >= length { return }
    Speaker.play(:noise(:scrape))
  }
}
