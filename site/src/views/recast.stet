// Picks a note to cast the bell again at.
import /site/src/bench
import /site/src/rules/bell { Bell, centimeters }
import /site/src/rules/pitch
import /site/src/rules/recasting { Note, highest_note, lowest_note }
import /site/src/rules/resizing { Refusal, tallest, widest }
import /site/src/rules/tones

pub view Recast(bell: Bell) {
  var picked: Note? = none
  var refused: (Bell?, Note, Refusal)? = none
  live own_note = pitch.of(tones.millihertz(bell, :hum)).semitones
  live note: Note = @picked else @own_note.clamp(lowest_note, highest_note)

  fn recast() {
    bench.recast(@note) catch refusal {
      @refused = (bench.bell, @note, refusal)
      return
    }

    (@picked, @refused) = (none, none)
  }

  // The arrow keys change a select at each step, so it takes a button to recast.
  <form on.submit={recast()}>
    <label for="recast-note">"Recast at"</label>
    <select id="recast-note" value={@note} on.change={@picked = value}>
      for choice in lowest_note..=highest_note {
        <option value={choice}>{pitch.note_name(choice)}</option>
      }
    </select>
    <button class="small">"Recast"</button>
  </form>
  if @refused is some((unchanged, wanted, refusal)) and unchanged == bench.bell {
    <p class="refusal" role="alert">
      "It can't be recast at {pitch.note_name(wanted)}. {reason(refusal)}"
    </p>
  }
}

fn reason(refusal: Refusal) -> Text {
  match refusal {
    :too_large(width, height) => "It would be {beside_limit(width, widest)} wide and {beside_limit(height, tallest)} tall, and the limits are {centimeters(widest)} and {centimeters(tallest)}."
    :too_thin => "It's too thin to keep its tuning at that size."
    :too_thick => "Its wall would be too thick to cast."
  }
}

// Rounding mustn't make a length that's over the limit look as if it fits.
fn beside_limit(microns: Int, limit: Int) -> Text {
  rounded = centimeters(microns)
  if microns > limit and rounded == centimeters(limit) { "just over {rounded}" } else { rounded }
}

expect beside_limit(1_100_001, tallest) == "just over 110 cm"
expect beside_limit(1_100_000, tallest) == "110 cm" and beside_limit(1_106_000, tallest) == "111 cm"
