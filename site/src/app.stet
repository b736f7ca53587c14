import widgets/toasts { ToastList }
import widgets/tooltips { Tooltips }
import ./bench
import ./keys
import ./saved_bench
import ./saved_row
import ./sound/speaker { BrowserSpeaker, Speaker, Trouble }
import ./views/bell_row { BellRow }
import ./views/casting { Casting }
import ./views/masthead { Masthead }
import ./views/panel { Panel }
import ./views/sheet { Sheet }
import ./views/stage { Stage }
import ./views/welcome { Welcome }

with Speaker = BrowserSpeaker {}

view Page() {
  // A finger only counts as permission to make sound once it lifts.
  <div class="foundry dark" on.pointerup={speaker.wake()} on.keydown={keys.press(event)}>
    <Masthead/>
    <main>
      <div class="floor">
        <div id="stage" class="stage">
          match (bench.shown, bench.casting_at) {
            (none, _) => <Sheet/>
            (some(bell), some(crown_y)) => <Casting bell={bell} crown_y={crown_y}/>
            (some(bell), none) => <Stage bell={bell}/>
          }
        </div>
      </div>
      <aside>
        <Troubles/>
        if bench.shown is some(bell) and bench.casting_at is none {
          <Panel bell={bell}/>
        } else {
          <Welcome/>
        }
      </aside>
    </main>
    <BellRow/>
    <ToastList/>
    <Tooltips/>
  </div>
}

table explain(trouble: Trouble) -> Str {
  :unsupported => "This browser won't play the bells. Their sound needs Web Audio, over https."
  :not_loaded  => "The sound couldn't be loaded. Check your connection, and strike a bell to try again."
}

view Troubles() {
  if speaker.trouble is some(trouble) { <p class="refusal" role="alert">{explain(trouble)}</p> }
  if saved_row.damage.is_to_whole_row {
    <p class="refusal" role="alert">"Your saved row of bells couldn't be read."</p>
  }
  if saved_row.damage.bells > 0 {
    <p class="refusal" role="alert">
      "{saved_row.damage.bells.with_noun("bell", "bells")} in your saved row couldn't be read."
    </p>
  }
  if saved_row.damage.spots > 0 {
    <p class="refusal" role="alert">
      "Where to strike {saved_row.damage.spots.with_noun("bell", "bells")} in your saved row couldn't be read."
    </p>
  }
  if saved_bench.is_unreadable {
    <p class="refusal" role="alert">"The bell that was on the bench couldn't be read."</p>
  }
}
