import widgets/dialog { Dialog }
import widgets/shortcuts
import /site/src/keys

pub view Help(on.close) {
  <Dialog aria-labelledby="help-title" on.close={on.close()}>
    <div class="stack">
      <h2 id="help-title">"How it works"</h2>
      <p>
        "Your bell is modeled as a stack of 33 springy bronze rings. Each bends like a hoop and drags "
        "its neighbors along, so the stack can shiver in several patterns at once. Each pattern is "
        "a tone. A real bell has many more, and wouldn't ring at quite these pitches."
      </p>
      <p>
        "A blow wakes a tone by as much as that tone moves the place you hit, which the violet halo "
        "shows. At a still point it doesn't move at all, so it stays silent. A bell that you hang "
        "is rung where you last struck it, unless its hum would be too faint there."
      </p>
      <p>
        "Shaving makes the wall floppier, which lowers a tone, and lighter, which raises it. Which "
        "wins depends on where you cut. Try bringing the church bell's hum, prime and nominal "
        "into the green, which makes them three A's, an octave apart."
      </p>
      <p>
        "A bell is true when its prime, tierce and nominal make a chord with its hum, whatever note "
        "that is. Every cut moves several tones, so watch all three under “How far from true”. "
        "A brush that's held stops before it takes the chosen one past true."
      </p>
      <h2>"Keys"</h2>
      <p>
        "1 to 8 and Q to I ring the row. Tab to the bell, and then Up and Down move along its wall, "
        "Left and Right pick the mallet or the brush, and Enter uses it."
      </p>
      <shortcuts.Sheet commands={keys.bench_commands}/>
      <button on.click={on.close()}>"Close"</button>
    </div>
  </Dialog>
}
