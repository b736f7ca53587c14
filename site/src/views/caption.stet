// The line under the bell, which says what a press would do.
import /site/src/lathe
import /site/src/ringing
import /site/src/rules/bell { Bell, Wall, millimeters }
import /site/src/rules/pitch
import /site/src/rules/tones { Tone }
import /site/src/tuner

pub view Caption(bell: Bell) {
  if lathe.was_refused {
    <p class="caption refusal" role="alert">"Refused: that cut would pierce the wall."</p>
  } else {
    <p class="caption" role="status">{hint(bell)}</p>
  }
}

fn hint(bell: Bell) -> Text {
  if tuner.is_searching { return "Looking for a way to make it true…" }
  if tuner.is_replaying { return "Shaving it true…" }
  if lathe.stopped_for is some(goal) {
    return "Stopped: another pass takes the {goal.name} past true. Press again to go on."
  }

  tone = ringing.chosen_tone else return "Strike it high and low. Each height has its own sound."
  cut = lathe.next_cut else return "Strike on the left. Press and hold on the right to shave."
  "The wall is {thickness(bell.rings[cut.ring].wall)} here. {forecast(tone)}"
}

fn thickness(wall: Wall) -> Text {
  if wall < 100 { "under 0.1 mm" } else { "{millimeters(wall).to_fixed(1)} mm" }
}

fn forecast(tone: Tone) -> Text {
  cents = lathe.forecast(tone) else return "This brush would go through."
  "A pass moves the {tone.partial.name} {pitch.signed(cents, places: 1)}."
}
