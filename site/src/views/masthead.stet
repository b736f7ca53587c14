// The title, and the buttons that are always there.
import icons { Icon }
import /site/src/bench
import ./help { Help }

pub view Masthead() {
  var shows_help = false

  <header>
    <h1>"Draw a Bell, " <em>"Ring It"</em></h1>
    <button
      class="ghost icon"
      aria-label="Undo"
      data-tip="Undo"
      disabled={not bench.can_undo}
      on.click={bench.undo()}
    >
      <Icon name={icons.undo_2}/>
    </button>
    <button
      class="ghost icon"
      aria-label="Redo"
      data-tip="Redo"
      disabled={not bench.history.can_redo()}
      on.click={bench.redo()}
    >
      <Icon name={icons.redo_2}/>
    </button>
    <button
      class="ghost icon"
      aria-label="How it works"
      data-tip="How it works"
      on.click={@shows_help = true}
    >
      <Icon name={icons.info}/>
    </button>
  </header>
  if @shows_help { <Help on.close={@shows_help = false}/> }
}
