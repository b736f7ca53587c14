import ./bench
import ./picture/section { Camera, Section }
import ./picture/solid { Solid }
import ./views/bronze { Bronze }
import ./views/sheet { Sheet }
import ./views/welcome { Welcome }

view Page() {
  <div class="foundry dark">
    <header>
      <h1>"Draw a Bell, " <em>"Ring It"</em></h1>
    </header>
    <main>
      <div class="floor">
        <div class="stage">
          if bench.bell is some(bell) {
            <Bronze solid={Solid { wall: Section(bell, Camera.fitting(bell)) }}/>
          } else {
            <Sheet/>
          }
        </div>
      </div>
      <aside>
        if bench.bell is none {
          <Welcome/>
        } else {
          <button on.click={bench.clear()}>"Draw another"</button>
        }
      </aside>
    </main>
  </div>
}
