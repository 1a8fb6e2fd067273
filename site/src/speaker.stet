// The way out to the sound card. It's a port so that a test can listen to what the page plays.
import browser
import ./rules/timetable { Booking, book }
import ./rules/voice { Passage, render }

pub port Speaker {
  // A browser allows sound only after a press, so call this from one. It's false if there's no
  // sound.
  wake() -> Bool
  play(passage: Passage)

  // A piano key hums softly, so that it can't be mistaken for the pegs.
  hum(hertz: F64)
}

pub data WebAudio {}

pub WebAudio is Speaker {
  fn wake(self) -> Bool { open() }
  fn play(self, passage: Passage) { schedule(passage) }
  fn hum(self, hertz: F64) { sound_tone(hertz) }
}

var audio: AudioContext? = none
var last_booking: Booking? = none
var last_hum_time: F64? = none

fn open() -> Bool {
  if @audio is none and window.supports("AudioContext") { @audio = AudioContext() }
  context = @audio else return false
  if context.state is not :running { resume(context) }
  true
}

fn schedule(passage: Passage) {
  context = @audio else return
  rate = context.sample_rate
  samples = render(passage, rate)
  buffer = AudioBuffer(length: samples.size, sample_rate: rate)
  buffer.copy_to_channel(samples, 0)
  source = AudioBufferSourceNode(context, buffer: buffer)
  source.connect(context.destination)

  now = (context.current_time * 1_000_000.0).round().to_int_clamped()
  booking = book(passage, @last_booking, now)
  source.start(F64(booking.starts_at()) / 1_000_000.0)
  @last_booking = booking
}

fn sound_tone(hertz: F64) {
  context = @audio else return
  now = context.current_time

  // While the card's clock stands still, every hum would be set for the same moment.
  if @last_hum_time == now { return }
  @last_hum_time = now

  tone = OscillatorNode(context, frequency: hertz, type: :triangle)
  volume = GainNode(context)
  volume.gain.set_value_at_time(0.0, now)
  volume.gain.linear_ramp_to_value_at_time(0.25, now + 0.02)
  volume.gain.exponential_ramp_to_value_at_time(0.001, now + 0.6)
  tone.connect(volume)
  volume.connect(context.destination)
  tone.start(now)
  tone.stop(now + 0.6)
}

action resume(context: AudioContext) {
  overlap if running

  // If the browser refuses, the next press tries again.
  await context.resume() catch _ {}
}
