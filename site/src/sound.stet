// The game's sounds, all of which are short notes that slide in pitch.
import browser
import storage
import ./game { Turn }
import ./playback { fall_time, hatches_at, whipped_at }

// A pentatonic scale, in hertz.
const notes = [392.0, 440.0, 523.3, 587.3, 659.3, 784.0, 880.0, 1046.5]

live muted = storage.slot("foam-nest-muted", false)
pub live is_on = not @muted.value

// A browser allows sound only after a click or a key press, so this is made for the first note.
var audio: AudioContext? = none

pub fn toggle() { @muted.set(@is_on) }

// Each letter of a word is a note higher than the last.
pub fn play_letter(count: Int) { plip(note(count - 1), 1.25) }

pub fn play_turn(turn: Turn, word_size: Int) {
  for i in 0..word_size { plip(note(i), 1.7, delay: 0.08 + 0.07 * F64(i)) }
  for i, fate in turn.fates {
    delay = whipped_at + 0.06 * F64(i)
    if fate == :burst {
      plip(1300.0, 0.3, delay: delay)
    } else {
      plip(260.0, 0.6, delay: delay + 0.3)
    }
  }

  for egg in 0..turn.after.eggs.size {
    if hatches_at(turn.after, egg) is some(time) { plip(note(egg), 2.0, delay: time + fall_time) }
  }
}

fn note(step: Int) -> F64 { notes[min(step, notes.size - 1)] }

// The pitch is multiplied by `slide` over the length of the note.
fn plip(pitch: F64, slide: F64, delay: F64 = 0.0) {
  if not @is_on { return }
  if @audio is none and window.supports("AudioContext") { @audio = AudioContext() }
  context = @audio else return
  start = context.current_time + delay
  end = start + 0.14

  tone = OscillatorNode(context)
  tone.frequency.set_value_at_time(pitch, start)
  tone.frequency.exponential_ramp_to_value_at_time(pitch * slide, end)
  volume = GainNode(context, gain: 0.0)
  volume.gain.set_value_at_time(0.0, start)
  volume.gain.linear_ramp_to_value_at_time(0.12, start + 0.01)
  volume.gain.exponential_ramp_to_value_at_time(0.001, end)
  tone.connect(volume)
  volume.connect(context.destination)
  tone.start(start)
  tone.stop(end)
}
