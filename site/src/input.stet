// Turns the pointer's and the keyboard's events into changes to the word.
import widgets/shortcuts
import ./camera { Camera }
import ./foam { egg_count }
import ./selection { Selection, bubble_at }
import ./session
import ./vector { Vector }
import ./words { longest_word }

// `is_on_last` is whether the press was on the word's last bubble, which a tap takes off again.
type Drag { pointer: Int, point: Vector, is_on_last: Bool, has_traced: Bool = false }

type Request = submit | hint | take_back | clear | rub_out | move(Int) | spell(u8)

var drag: Drag? = none

// The egg that the pointer is on, or that was last picked by a tap or by its number.
pub var inspected_egg: Int? = none

// Whether a request is waiting to hear from other tabs, which takes a few milliseconds.
pub live is_waiting = carry_out.running

pub fn press(event: PointerEvent) {
  if event.button != 0 or (@drag is some(held) and held.pointer != event.id) { return }
  if @is_waiting { return }

  // The bubble under the pointer is still moving, so this press only hurries it along.
  if session.is_settling { return session.skip_settling() }
  point = point_of(event)
  @inspected_egg = egg_at(point)
  if @inspected_egg is not none { return }
  bubble = bubble_at(session.current.board, point) else return clear()
  @drag = Drag { pointer: event.id, point, is_on_last: session.chosen.trace.last() == bubble }
  session.choose(session.chosen.pressed(session.current.board, bubble))
}

pub fn move(event: PointerEvent) {
  point = point_of(event)
  @inspected_egg = if @drag is none { egg_at(point) } else { none }
  held = drag_of(event) else return
  word = session.chosen.dragged(session.current.board, held.point, point)
  @drag = Drag { ..held, point, has_traced: held.has_traced or word != session.chosen }
  session.choose(word)
}

// Letting go of a drag plays its word, unless that's done away from the nest.
pub fn release(event: PointerEvent) {
  held = drag_of(event) else return
  @drag = none
  if held.has_traced {
    if session.chosen.trace.size > 1 and is_on_nest(point_of(event)) { carry_out(:submit) }
  } else if held.is_on_last {
    session.choose(session.chosen.shortened())
  }
}

pub fn cancel(event: PointerEvent) {
  if drag_of(event) is not none { @drag = none }
}

pub fn clear() {
  @drag = none
  carry_out(:clear)
}

pub fn submit() {
  @drag = none
  carry_out(:submit)
}

// A key that's held down may have been pressed for something else, such as a hint.
pub fn press_enter(event: KeyEvent) {
  if not event.repeat { submit() }
}

pub fn take_back() {
  @drag = none
  carry_out(:take_back)
}

pub fn ask_for_hint() {
  carry_out(:hint)
  focus_nest()
}

pub fn press_key(event: KeyEvent) {
  if shortcuts.keys_of(event) == "mod+z" and (session.is_mid_game or @is_waiting) {
    // There's no redo, so keys that are held down mustn't run back through the whole game.
    if not event.repeat { take_back() }
    focus_nest()
    return event.prevent_default()
  }

  if event.ctrl or event.meta or event.alt or session.current.is_over() { return }
  match event.key.lower_ascii().bytes {
    // Nothing has the focus. The nest and the buttons hear Enter for themselves.
    "enter" if event.target_is_self => press_enter(event)
    "escape" => clear()
    "backspace" => carry_out(:rub_out)
    "arrowright" => carry_out(:move(1))
    "arrowleft" => carry_out(:move(-1))
    [digit] if digit.to_digit(10) is some(number) and 1 <= number <= egg_count => {
      @inspected_egg = if @inspected_egg == number - 1 { none } else { number - 1 }
    }
    [letter] if letter is 'a'..='z' => carry_out(:spell(letter))
    else => return
  }

  focus_nest()
  event.prevent_default()
}

// A request that saves first waits to hear from other tabs, and later keys mustn't overtake it.
action carry_out(request: Request) {
  queue if running

  (word, board) = (session.chosen, session.current.board)
  match request {
    :submit => await session.submit()
    :hint => await session.show_hint()
    :take_back => {
      await session.take_back()

      // The button keeps the focus for as long as it can be pressed again.
      if not session.is_mid_game { focus_nest() }
    }
    :clear => session.choose(Selection {})
    :rub_out => session.choose(word.shortened())
    :move(step) => session.choose(word.moved(board, step))

    // One letter too many is let in, so that a longer word is refused and not cut short.
    :spell(letter) => if word.trace.size + word.stray.size <= longest_word {
      session.choose(word.typed(board, letter))
    }
  }
}

// After this, Enter plays the word, and doesn't press whichever button was used last.
fn focus_nest() { Window.focus("nest") }

fn drag_of(event: PointerEvent) -> Drag? {
  if @drag is some(held) and held.pointer == event.id { held } else { none }
}

fn point_of(event: PointerEvent) -> Vector {
  Camera.framing(session.current.foam, Vector(event.width, event.height))
    .in_nest(Vector(event.x, event.y))
}

fn egg_at(point: Vector) -> Int? {
  board = session.current.board
  board.shapes[board.letters.size..].find_where(outline => outline.contains(point))
}

fn is_on_nest(point: Vector) -> Bool {
  session.current.foam.discs().any(disc => disc.center.distance_to(point) <= disc.radius * 1.2)
}
