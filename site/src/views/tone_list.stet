// The bell's tones, from low to high.
import /site/src/lathe
import /site/src/ringing
import /site/src/rules/pitch
import /site/src/rules/striking
import /site/src/rules/tones { Tone, full_sway }

pub view ToneList() {
  <div>
    <div class="legend" aria-hidden="true">
      <span>"Tone"</span>
      <span class="hertz">"Pitch"</span>
      <span class="nearest">"Nearest note"</span>
      <span class="last">
        if lathe.next_cut is none { "Last blow" } else { "Next pass" }
      </span>
    </div>
    <ol aria-label="Tones, from low to high">
      for tone in ringing.chord { <li><ToneRow tone={tone}/></li> }
    </ol>
  </div>
}

view ToneRow(tone: Tone) {
  live nearest = pitch.of(tone.millihertz)

  <button
    id="tone-{tone.partial.name}"
    class="plain tone"
    class.in-tune={@nearest.is_in_tune()}
    aria-pressed={ringing.chosen == tone.partial}
    on.click={ringing.choose(tone)}
  >
    <span class="name">{tone.partial.label}</span>
    <span class="hertz">"{tone.hertz().to_fixed(1)} Hz"</span>
    <span class="note">{@nearest.note()}</span>
    <span class="gauge"><i style.left="{50 + @nearest.cents}%"></i></span>
    <span class="cents">{pitch.signed(F64(@nearest.cents))}</span>
    if lathe.next_cut is not none {
      <span class="forecast">
        {lathe.forecast(tone).map(cents => pitch.signed(cents, places: 1)) else "–"}
      </span>
    } else if ringing.last_blow is some(spot) {
      <Level loudness={striking.loudness(tone, spot)}/>
    }
  </button>
}

// Only true silence is called silent, however faint a tone is.
view Level(loudness: Int) {
  live percent = (100 * loudness).ceil_div(full_sway)

  <span class="level" class.silent={loudness == 0}>
    <i style.width="{@percent}%" key={ringing.times_rung}></i>
    if loudness == 0 {
      "silent"
    } else if 100 * loudness < full_sway {
      "<1%"
    } else {
      "{@percent}%"
    }
  </span>
}
