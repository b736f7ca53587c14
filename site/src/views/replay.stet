// The brush, as it shows how "Tune it for me" made the bell true.
import /site/src/bench { Replay }
import /site/src/picture/section { Section }
import /site/src/sound/speaker { Speaker }
import ./frames
import ./marks { BrushHead }

pub view BrushAtWork(wall: Section, replay: Replay) {
  task play {
    (seconds, passes) = (F64(replay.length.ms()) / 1000.0, replay.way.passes.size)
    await frames.animate(seconds, elapsed => {
      bench.replay_to((F64(passes) * elapsed / seconds).to_int_clamped(0, passes))
    })

    bench.finish_replay()
  }

  // A hidden tab gets no frames, so the clock ends the show too.
  task scrape {
    started = Clock.monotonic()
    loop {
      await sleep(90ms)
      if Clock.monotonic() - started >= replay.length { return bench.finish_replay() }
      Speaker.play(:noise(:scrape))
    }
  }

  if replay.way.passes.get(replay.passes_made) is some(cut) {
    <g class="scrubbing"><BrushHead wall={wall} ring={cut.ring}/></g>
  }
}
