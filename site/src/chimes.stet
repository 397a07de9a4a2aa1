// Each lamp has a note, which rings when its shadow changes.
import browser
import storage
import ./rules/light { Lamp }

live sound = storage.slot("sound", true)
pub live is_on = @sound.value

// A browser allows sound only after a click or a key press, so this is made for the first note.
var audio: AudioContext? = none

pub fn toggle() { @sound.set(not @is_on) }

table note_of(lamp: Lamp) -> F64 {
  :red   => 523.25
  :green => 659.25
  :blue  => 783.99
}

pub fn ring(lamps: [Lamp]) {
  for lamp in lamps { strike(note_of(lamp)) }
}

pub fn knock() { strike(130.8, length: 0.2) }

pub fn fanfare() {
  for step in 0..7 {
    octave = F64(1 << (step / 3))
    strike(note_of(Lamp.all[step % 3]) * octave, delay: F64(step) * 0.11, length: 1.6)
  }
}

// An overtone that's out of tune with its note is what sounds like glass.
fn strike(frequency: F64, delay: F64 = 0.0, length: F64 = 0.7) {
  if not @is_on { return }
  if @audio is none and window.supports("AudioContext") { @audio = AudioContext() }
  context = @audio else return
  start = context.current_time + delay
  for (multiple, loudness) in [(1.0, 0.06), (2.76, 0.015)] {
    tone = OscillatorNode(context, frequency: frequency * multiple)
    volume = GainNode(context)
    volume.gain.set_value_at_time(loudness, start)
    volume.gain.exponential_ramp_to_value_at_time(0.0001, start + length)
    tone.connect(volume)
    volume.connect(context.destination)
    tone.start(start)
    tone.stop(start + length)
  }
}
