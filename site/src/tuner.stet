// "Tune it for me". It looks for a way in a worker, so that the page doesn't freeze.
import worker
import ./bench
import ./rules/bell { Bell }
import ./rules/true_bell
import ./rules/tuner_check

// Showing the passes takes less than usual if the search has used up the time.
const usual_replay = 2.5s
const time_allowed = 4.5s

pub type Setback = no_way | not_loaded

var last_setback: (Bell, Setback)? = none

// A setback shows for as long as it's about this bell.
pub live setback: Setback? = if @last_setback is some((bell, why)) and bench.bell == bell {
  why
} else {
  none
}

pub fn start() {
  if true_bell.is_true(bench.bell else return) { return }
  @last_setback = none
  bench.set_seeking(true)
}

task seek {
  run while bench.is_seeking

  bell = copy (bench.bell else return)
  started = Clock.monotonic()
  answer = await worker.run(() => tuner_check.find_way(bell))
  bench.set_seeking(false)
  match answer {
    some(some(found)) =>
      bench.make_true(found, min(usual_replay, time_allowed - (Clock.monotonic() - started)))
    some(none) => @last_setback = (bell, :no_way)
    none => @last_setback = (bell, :not_loaded)
  }
}
