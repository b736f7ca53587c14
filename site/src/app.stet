import ./bench
import ./picture/section { Camera, Section }
import ./picture/solid { Solid }
import ./rules/patterns { Pattern }
import ./views/bronze { Bronze }

view Page() {
  <div class="foundry dark">
    <header>
      <h1>"Draw a Bell, " <em>"Ring It"</em></h1>
    </header>
    <main>
      <div class="floor">
        <div class="stage">
          if bench.bell is some(bell) {
            <Bronze solid={Solid { wall: Section(bell, Camera.fitting(bell)) }}/>
          }
        </div>
      </div>
      <aside>
        for pattern in Pattern.all {
          <button on.click={bench.cast(pattern.stroke())}>{pattern.label}</button>
        }
      </aside>
    </main>
  </div>
}
