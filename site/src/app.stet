import ./input
import ./stage { Nest }
import ./tray { Tray }

view Page() {
  <main class="game dark" on.keydown={input.press_key(event)}>
    <div class="stage">
      <Nest/>
      <Tray/>
    </div>
  </main>
}
