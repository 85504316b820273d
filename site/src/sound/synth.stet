// Synthesizes whistles and piano notes with Web Audio. There are no recordings.
import browser
import random
import ./score { Tone, Voice }
import ./speaker { Speaker }

// Tones start this many seconds ahead, so that the first one's attack isn't lost.
const lead_time = 0.03
const release_time = 0.4

// Everything that's played goes to `street`, which adds an echo off the houses.
data Studio { context: AudioContext, street: GainNode, noise: AudioBuffer }

// A browser allows sound only after a click or a key press, so this is made for the first tune.
var studio: Studio? = none
var fader: GainNode? = none

pub data Synth {}

pub Synth is Speaker {
  fn play(self, tones: List<Tone>, pan: F64) { start_tones(tones, pan) }
  fn hush(self) { fade_out() }
}

fn start_tones(tones: [Tone], pan: F64) {
  if @studio is none and window.supports("AudioContext") { @studio = open_studio() }
  room = @studio else return
  wake(room.context)
  fade_out()

  output = GainNode(room.context)
  output.connect(StereoPannerNode(room.context, pan: pan)).connect(room.street)
  @fader = output
  now = room.context.current_time + lead_time
  for tone in tones { sound(room, tone, now + tone.start).connect(output) }
}

fn fade_out() {
  output = @fader else return
  output.gain.set_target_at_time(0, output.context.current_time, 0.03)
}

// A phone suspends the sound after a call, or while the page is in the background.
action wake(context: AudioContext) {
  restart if running

  await context.resume() catch _ { @studio = none }
}

fn open_studio() -> Studio {
  context = AudioContext()
  street = GainNode(context)
  street.connect(context.destination)

  delay = DelayNode(context, delay_time: 0.11)
  echo = GainNode(context, gain: 0.18)
  street.connect(delay).connect(BiquadFilterNode(context, frequency: 1800)).connect(echo)
  echo.connect(delay)
  echo.connect(context.destination)
  Studio { context, street, noise: white_noise(context) }
}

fn white_noise(context: AudioContext) -> AudioBuffer {
  var numbers = random.new(1)
  samples = List.filled_by(32_768, _ => F32(numbers.float() * 2.0 - 1.0))
  buffer = context.create_buffer(1, samples.size, context.sample_rate)
  buffer.copy_to_channel(samples, 0)
  buffer
}

fn sound(room: Studio, tone: Tone, start: F64) -> GainNode {
  end = start + tone.length + release_time
  volume = envelope(room.context, tone, start)
  source = OscillatorNode(
    room.context,
    frequency: tone.hertz,
    periodic_wave: wave(room.context, tone.voice),
  )
  source.connect(volume)
  source.start(start)
  source.stop(end)

  if not tone.voice.is_struck {
    waver(source, tone.voice, start, end)
    breath(room, tone.hertz, start, end).connect(volume)
  }

  volume
}

fn wave(context: AudioContext, voice: Voice) -> PeriodicWave {
  partials = [0.0] + List.filled_by(5, i => voice.overtones.pow(F64(i)))
  context.create_periodic_wave(List.filled(partials.size, 0.0), partials)
}

// A whistled note stops a little early, so that two of the same pitch can be told apart.
fn envelope(context: AudioContext, tone: Tone, start: F64) -> GainNode {
  volume = GainNode(context, gain: 0)
  if tone.voice.is_struck {
    volume.gain.set_target_at_time(tone.loudness * 1.5, start, 0.002)
    volume.gain.set_target_at_time(0, start + 0.015, 0.5)
    volume.gain.set_target_at_time(0, start + tone.length, 0.06)
  } else {
    volume.gain.set_target_at_time(tone.loudness, start, 0.014)
    volume.gain.set_target_at_time(0, start + tone.length - 0.06, 0.016)
  }

  volume
}

fn waver(source: OscillatorNode, voice: Voice, start: F64, end: F64) {
  source.detune.set_value_at_time(-voice.scoop, start)
  source.detune.set_target_at_time(0, start, 0.018)
  vibrato = OscillatorNode(source.context, frequency: voice.vibrato_rate)
  vibrato.connect(GainNode(source.context, gain: voice.vibrato_depth)).connect(source.detune)
  vibrato.start(start)
  vibrato.stop(end)
}

// The hiss of air through the lips, which is noise in a narrow band around the note.
fn breath(room: Studio, hertz: F64, start: F64, end: F64) -> AudioNode {
  air = AudioBufferSourceNode(room.context, buffer: room.noise, loop_value: true)
  air.start(start)
  air.stop(end)
  air.connect(BiquadFilterNode(room.context, type: :bandpass, frequency: hertz, q: 6))
}
