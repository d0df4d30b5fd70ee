// A music box, and her voice. Every sound is the answer to a move.
import browser
import storage

live muted = storage.slot("breathing-elephant-muted", false, shows_notice: false)
pub live is_on = not @muted.value
pub live has_failed_to_save_setting = @muted.has_failed

// A browser allows sound only after a click or a key press, so this is made for the first note.
var audio: AudioContext? = none

// These are pentatonic, so that ribs sound well together in any order.
const notes = [392.0, 440.0, 523.25, 587.33, 659.25]

pub fn toggle() { @muted.set(@is_on) }

pub fn rib(place: Int) { chime(notes[place], after: 0.0) }

pub fn exhale(rib_count: Int) {
  tone(:sine, from: 196.0, to: 130.8, after: 0.0, seconds: 1.4, loudness: 0.14)
  for place in 0..rib_count { chime(notes[place] * 2.0, after: 0.7 + 0.09 * F64(place)) }
}

pub fn cough() {
  for after in [0.0, 0.22] {
    tone(:sawtooth, from: 150.0, to: 60.0, after: after, seconds: 0.18, loudness: 0.08)
  }
}

pub fn trumpet() {
  for pitch in [262.0, 266.0, 392.0] {
    tone(:sawtooth, from: pitch, to: pitch * 2.0, after: 1.1, seconds: 1.3, loudness: 0.04)
  }
}

fn chime(pitch: F64, after: F64) {
  tone(:triangle, from: pitch, to: pitch, after: after, seconds: 0.7, loudness: 0.1)
}

fn tone(wave: OscillatorType, from: F64, to: F64, after: F64, seconds: F64, loudness: F64) {
  if not @is_on { return }
  if @audio is none and window.supports("AudioContext") { @audio = AudioContext() }
  context = @audio else return
  (start, end) = (context.current_time + after, context.current_time + after + seconds)

  voice = OscillatorNode(context, type: wave)
  voice.frequency.set_value_at_time(from, start)
  voice.frequency.exponential_ramp_to_value_at_time(to, start + seconds / 3.0)

  volume = GainNode(context)
  volume.gain.set_value_at_time(0.0, start)
  volume.gain.linear_ramp_to_value_at_time(loudness, start + 0.02)
  volume.gain.exponential_ramp_to_value_at_time(0.001, end)

  voice.connect(volume)
  volume.connect(context.destination)
  voice.start(start)
  voice.stop(end)
}
