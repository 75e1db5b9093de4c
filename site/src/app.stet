import ./views/stage { Stage }
import ./views/timeline { Timeline }

view Page() {
  <main class="studio">
    <Stage/>
    <Timeline/>
  </main>
}
