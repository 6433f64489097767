// The Frog's Foam Nest, a word game. README.md says which file does what.
import widgets/tooltips
import ./almanac { TurnHeading }
import ./ending { Ending }
import ./input
import ./panel { Panel }
import ./saved_game
import ./session
import ./stage { Nest }
import ./tray { Tray }

// No word, hint or take-back is saved without first waiting for the saves that this tab has missed.
claim before saved_game.keep(_, _, _) { saved_game.is_still_here returned true }

view Page() {
  <main class="game dark" on.keydown={input.press_key(event)}>
    <div class="stage">
      <Nest/>
      if not session.shown.is_over() {
        <TurnHeading
          position={session.shown}
          score={session.shown_score}
          record={session.shown_record}
        />
        <Tray/>
      } else if session.is_counted {
        <Ending position={session.current} score={session.shown_score}/>
      }
    </div>
    <Panel position={session.shown} score={session.shown_score}/>
    <tooltips.Tooltips/>
  </main>
}
