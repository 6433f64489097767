import ./almanac { TurnHeading }
import ./input
import ./panel { Panel }
import ./session
import ./stage { Nest }
import ./tray { Tray }

view Page() {
  <main class="game dark" on.keydown={input.press_key(event)}>
    <div class="stage">
      <Nest/>
      <TurnHeading position={session.shown}/>
      <Tray/>
    </div>
    <Panel position={session.shown}/>
  </main>
}
