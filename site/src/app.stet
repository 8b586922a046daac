import ./session
import ./stage { Stage }

view Page() {
  <main class="game dark" on.keydown.space.prevent={if not event.repeat { session.press() }}>
    <Stage/>
  </main>
}
