// The Frog's Foam Nest, a word game. README.md says which file does what.
import widgets/tooltips
import ./almanac { TurnHeading }
import ./ending { Ending }
import ./input
import ./panel { Panel }
import ./session
import ./stage { Nest }
import ./tray { Tray }

view Page() {
  <main class="game dark" on.keydown={input.press_key(event)}>
    <div class="stage">
      <Nest/>
      if not session.shown.is_over() {
        <TurnHeading
          position={session.shown}
          score={session.shown_score}
          record={session.shown_record}
        />
        <Tray/>
      } else if session.is_counted {
        <Ending position={session.current} score={session.shown_score}/>
      }
    </div>
    <Panel position={session.shown} score={session.shown_score}/>
    <tooltips.Tooltips/>
  </main>
}
