// The beam that finished bells hang from.
import icons { Icon }
import extra/sortable { Sortable }
import /site/src/belfry
import /site/src/keys
import /site/src/rules/music { Piece }
import /site/src/rules/pitch
import /site/src/rules/row { Hung }
import /site/src/rules/striking
import /site/src/rules/tones
import /site/src/rules/true_bell
import ./little_bell { LittleBell, extent }

live largest = belfry.hung.map(entry => extent(entry.bell)).max() else 1

pub view BellRow() {
  <section aria-labelledby="row-title">
    <header>
      <h2 id="row-title">"Your bells"</h2>
      for piece in Piece.all {
        if belfry.hung.size >= piece.bells_needed { <PlayButton piece={piece}/> }
      }
    </header>
    if belfry.hung.is_empty() {
      <p class="bare">"Finished bells hang here, ready to play."</p>
    } else {
      <Sortable
        class="hooks"
        items={belfry.hung}
        id={entry => entry.id}
        name={entry => "the {pitch.name_of(entry.bell)} bell"}
        label="Your bells"
        flow={:across}
        by_handle_only
        on.move={belfry.move(value.id, value.to.index)}
      >
        view row(entry) { <HungBell entry={entry}/> }
      </Sortable>
    }
  </section>
}

view PlayButton(piece: Piece) {
  live is_playing = belfry.playing == piece

  <button class="small" aria-pressed={@is_playing} on.click={belfry.play_or_stop(piece)}>
    <Icon name={if @is_playing { icons.square } else { icons.play }}/>
    {piece.label}
  </button>
}

view HungBell(entry: Hung) {
  live note = pitch.name_of(entry.bell)
  live is_true = true_bell.is_true(entry.bell)
  live spot = striking.hung_spot(tones.of(entry.bell), entry.spot)
  live times_rung = belfry.times_rung.get(entry.id) else 0

  // An instrument sounds on the press. A click with no press behind it comes from the keyboard.
  <button
    class="plain ringer"
    aria-label="Ring the {@note} bell{if @is_true { ", which is true" } else { "" }}"
    on.pointerdown={if event.button == 0 { belfry.ring(entry) }}
    on.click={if event.click_count == 0 { belfry.ring(entry) }}
  >
    <span class="swing" class.rung={@times_rung > 0} key={@times_rung}>
      <LittleBell bell={entry.bell} spot={@spot} largest={@largest}/>
    </span>
    if @is_true {
      <span class="true-mark"><Icon name={icons.badge_check}/>"true"</span>
    }
    <span class="bell-note">{@note}</span>
    if belfry.hung.find_where(other => other.id == entry.id) is some(hook) {
      <kbd class="wide-only">{keys.bell_keys[hook].upper_ascii()}</kbd>
    }
  </button>
  <button
    class="ghost icon small"
    aria-label="Copy the {@note} bell to the bench"
    data-tip="Copy to the bench"
    on.click={copy_to_bench(entry)}
  >
    <Icon name={icons.hammer}/>
  </button>
  <button
    class="ghost icon small"
    aria-label="Melt down the {@note} bell"
    data-tip="Melt down"
    on.click={belfry.melt(entry.id)}
  >
    <Icon name={icons.flame}/>
  </button>
}

// On a phone, the bench may have been scrolled out of sight.
fn copy_to_bench(entry: Hung) {
  belfry.copy_to_bench(entry)
  Window.scroll_into_view("stage")
}
