// What's beside the sheet, before there's a bell.
import /site/src/bench
import /site/src/picture/section
import /site/src/rules/curve
import /site/src/rules/patterns { Pattern }

pub view Welcome() {
  <h2>"Every curve has a chord in it"</h2>
  <ol>
    <li><b>"Draw"</b>" one line, and it's spun and cast in bronze."</li>
    <li><b>"Strike"</b>" it high and low, to bring out its eight tones."</li>
    <li><b>"Shave"</b>" its wall, to bring its tones into tune."</li>
    <li><b>"Hang"</b>" it in the row, and play."</li>
  </ol>
  <p class="muted">"Or cast one of the foundry's patterns:"</p>
  <div class="patterns">
    for pattern in Pattern.all {
      side = pattern.stroke()
      <button disabled={bench.bell is not none} on.click={bench.cast(side)}>
        <svg viewBox="-250 70 500 470" aria-hidden="true">
          <polygon points={section.svg_points(side + curve.mirrored(side).reversed())}/>
        </svg>
        {pattern.label}
      </button>
    }
  </div>
}
