// Makes the game's sounds out of filtered noise and plain tones.
import browser
import random
import ./play/sounds { Beat, Sound, sounds_between }
import ./rules/shift { Shift }
import ./saved

data Audio { context: AudioContext, noise: AudioBuffer }

var audio: Audio? = none
var last_beat: Beat? = none

// A browser allows sound only after a click or a key press, so a handler has to call this.
pub fn switch_on() {
  if @audio is not none or not window.supports("AudioContext") { return }
  context = AudioContext()
  noise = AudioBuffer(length: 44100, sample_rate: 22050)
  var rng = random.new(1)
  noise.copy_to_channel(List.filled_by(noise.length, _ => F32(rng.float() * 2.0 - 1.0)), 0)
  @audio = Audio { context, noise }
}

pub fn follow(shift: Shift) {
  before = replace(edit @last_beat, Beat(shift)) else return
  if @audio is some(audio) and not saved.is_muted {
    for sound in sounds_between(before, Beat(shift)) { audio.play(sound) }
  }
}

fn Audio.play(self, sound: Sound) {
  match sound {
    :wingbeat => @hiss(500.0, 180.0, Note { seconds: 0.2, volume: 0.12 })
    :stoop => @hiss(300.0, 1800.0, Note { seconds: 1.8, volume: 0.14 })
    :splash => @hiss(2600.0, 250.0, Note { seconds: 1.4, volume: 0.5 })
    :grab => @tone(330.0, 660.0, Note { seconds: 0.35, volume: 0.2 })
    :thrash => for note in notes(5, 0.09, 0.08, 0.25) { @hiss(1500.0, 700.0, note) }
    :call => for note in notes(4, 0.17, 0.14, 0.05) { @tone(2100.0, 2900.0, note) }
    :homecoming => for index, note in notes(3, 0.13, 0.9, 0.12) {
      pitch = [523.0, 659.0, 784.0][index]
      @tone(pitch, pitch, note)
    }
  }
}

data Note { seconds: F64, volume: F64, delay: F64 = 0.0 }

fn notes(count: Size, gap: F64, seconds: F64, volume: F64) -> List<Note> {
  List.filled_by(count, index => Note { seconds, volume, delay: F64(index) * gap })
}

fn Audio.hiss(self, from: F64, to: F64, note: Note) {
  source = AudioBufferSourceNode(@context, buffer: @noise)
  filter = BiquadFilterNode(@context, type: :bandpass)
  source.connect(filter)
  @slide(filter.frequency, from, to, note)
  @sound(source, filter, note)
}

fn Audio.tone(self, from: F64, to: F64, note: Note) {
  source = OscillatorNode(@context, type: :triangle)
  @slide(source.frequency, from, to, note)
  @sound(source, source, note)
}

fn Audio.slide(self, setting: AudioParam, from: F64, to: F64, note: Note) {
  start = @context.current_time + note.delay
  setting.set_value_at_time(from, start)
  setting.exponential_ramp_to_value_at_time(to, start + note.seconds)
}

fn Audio.sound(self, source: AudioScheduledSourceNode, output: AudioNode, note: Note) {
  start = @context.current_time + note.delay
  envelope = GainNode(@context)
  envelope.gain.set_value_at_time(0.0, start)
  envelope.gain.linear_ramp_to_value_at_time(note.volume, start + 0.02)
  envelope.gain.exponential_ramp_to_value_at_time(0.001, start + note.seconds)
  output.connect(envelope)
  envelope.connect(@context.destination)
  source.start(start)
  source.stop(start + note.seconds)
}
