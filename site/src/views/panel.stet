// What's beside a cast bell.
import icons { Icon }
import /site/src/belfry
import /site/src/bench
import /site/src/lathe
import /site/src/ringing
import /site/src/rules/bell { Bell, Brush, centimeters }
import /site/src/rules/octave
import /site/src/rules/pitch
import /site/src/rules/tones
import ./goals { Goals }
import ./recast { Recast }
import ./tone_list { ToneList }

pub view Panel(bell: Bell) {
  <hgroup>
    <h2>"A bell in {pitch.name_of(bell)}"</h2>
    <p id="measurements">{measurements(bell)}</p>
  </hgroup>
  <Goals bell={bell}/>
  <ToneList/>
  <div class="tools">
    if ringing.chosen is none {
      <p>
        "Choose a tone to hear it alone, and to see where to tune it. A cent (¢) is a hundredth of a semitone."
      </p>
    } else {
      <TuningTools/>
    }
  </div>
  <Recast bell={bell}/>
  <Actions/>
}

view Actions() {
  <div class="actions">
    <button class="primary" disabled={belfry.free_hooks == 0} on.click={belfry.hang_bell()}>
      <Icon name={icons.bell}/>"Hang it up"
    </button>
    <button
      data-tip="Hang it in eight sizes, to make a major scale"
      disabled={belfry.free_hooks < octave.size}
      on.click={belfry.hang_octave()}
    >
      <Icon name={icons.music}/>"Hang a scale"
    </button>
    <button on.click={bench.put(none)}><Icon name={icons.pencil}/>"Draw another"</button>
  </div>
  if belfry.free_hooks == 0 {
    <p class="room">"The row is full. Melt a bell down to make room."</p>
  } else if belfry.free_hooks < octave.size {
    <p class="room">
      "A scale needs {octave.size} free hooks, and the row has {belfry.free_hooks}."
    </p>
  }
}

view TuningTools() {
  <p class="key">
    <span class="lowers">"Shaving lowers"</span>
    <span class="raises">"Shaving raises"</span>
  </p>
  <div class="segmented" role="group" aria-label="Brush">
    for brush in Brush.all {
      <button class="small" aria-pressed={lathe.brush == brush} on.click={lathe.pick_up(brush)}>
        {brush.label}
      </button>
    }
  </div>
  <button class="small" on.click={ringing.strike_still_point()}>"Strike its still point"</button>
}

fn measurements(bell: Bell) -> Text {
  "{centimeters(2 * bell.widest_radius())} wide · {centimeters(bell.height())} tall · {weight(tones.kilograms(bell))}"
}

// At a high note, a bell may weigh too little to show in kilograms.
fn weight(kilograms: F64) -> Text {
  if kilograms < 0.05 { return "{(1000.0 * kilograms).to_fixed(0)} g" }
  "{kilograms.to_fixed(if kilograms < 10.0 { 1 } else { 0 })} kg"
}

expect [0.032, 0.74, 609.2].map(weight) == ["32 g", "0.7 kg", "609 kg"]
