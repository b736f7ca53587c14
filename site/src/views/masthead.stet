// The title, and the buttons that are always there.
import icons { Icon }
import /site/src/bench

pub view Masthead() {
  <header>
    <h1>"Draw a Bell, " <em>"Ring It"</em></h1>
    <button
      class="ghost icon"
      aria-label="Undo"
      data-tip="Undo"
      disabled={not bench.history.can_undo()}
      on.click={bench.undo()}
    >
      <Icon name={icons.undo_2}/>
    </button>
    <button
      class="ghost icon"
      aria-label="Redo"
      data-tip="Redo"
      disabled={not bench.history.can_redo()}
      on.click={bench.redo()}
    >
      <Icon name={icons.redo_2}/>
    </button>
  </header>
}
