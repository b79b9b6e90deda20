// Plays the singers through Web Audio. It's behind a port, so that a test can hear what's played.
import browser
import ../rules/insect { Kind, Note }
import ../rules/watch { Place }
import ./song

pub data Voice { place: Place, kind: Kind, note: Note }

pub port Speaker {
  // A browser allows sound only after a click or a key press, so a handler has to call this.
  wake()

  // From now on, just these voices are heard.
  play(voices: List<Voice>)
}

const loudness = 0.3
const echo_loudness = 0.35
const echo_seconds = 1.1

// A voice fades this quickly, in seconds, which is just slowly enough not to click.
const fade = 0.012

data Garden { context: AudioContext, air: GainNode }
data Playing { voice: Voice, source: AudioBufferSourceNode, volume: GainNode }

var garden: Garden? = none
var playing = List<Playing>()
var phrases = Map<(Kind, Int), AudioBuffer>()

pub data WebSpeaker {}

pub WebSpeaker is Speaker {
  fn wake(self) { wake_garden() }

  fn play(self, voices: List<Voice>) { play_only(voices) }
}

// A phone suspends sound for a call, and doesn't always bring it back.
action wake_garden() {
  restart if running

  if @garden is none and window.supports("AudioContext") { @garden = new_garden() }
  context = @garden?.context else return
  await context.resume() catch _ { Log.line("The browser wouldn't start the sound.") }
}

fn play_only(voices: [Voice]) {
  outdoors = @garden else return
  for sound in @playing {
    if not voices.has(sound.voice) { fade_out(outdoors.context, sound) }
  }

  @playing.retain(sound => voices.has(sound.voice))
  for voice in voices {
    if not @playing.any(sound => sound.voice == voice) { @playing.push(start(outdoors, voice)) }
  }
}

// All the voices go into `air`, which is heard both directly and as an echo.
fn new_garden() -> Garden {
  context = AudioContext()
  air = GainNode(context, gain: loudness)
  limiter = DynamicsCompressorNode(context, threshold: -8, knee: 6)
  echo = ConvolverNode(context, buffer: echo_buffer(context))
  echo_volume = GainNode(context, gain: echo_loudness)
  air.connect(limiter)
  air.connect(echo)
  echo.connect(echo_volume)
  echo_volume.connect(limiter)
  limiter.connect(context.destination)
  Garden { context, air }
}

fn echo_buffer(context: AudioContext) -> AudioBuffer {
  length = (context.sample_rate * echo_seconds).to_int() else panic("a sample rate is finite")
  buffer = context.create_buffer(2, length, context.sample_rate)
  for ear in 0..2 { buffer.copy_to_channel(song.echo(ear, length), ear) }
  buffer
}

// A voice comes from where its cage hangs. Each cage has a slightly different speed too, so that
// two singers with the same note can be told apart.
fn start(outdoors: Garden, voice: Voice) -> Playing {
  context = outdoors.context
  from_middle = F64(voice.place) - 2.5
  buffer = phrase_buffer(context, voice)
  source =
    AudioBufferSourceNode(context, buffer: buffer, loop_value: true, detune: 3.0 * from_middle)
  volume = GainNode(context)
  position = StereoPannerNode(context, pan: 0.3 * from_middle)
  source.connect(volume)
  volume.connect(position)
  position.connect(outdoors.air)
  source.start()
  Playing { voice, source, volume }
}

fn fade_out(context: AudioContext, sound: Playing) {
  sound.volume.gain.set_target_at_time(0, context.current_time, fade)
  sound.source.stop(context.current_time + 8.0 * fade)
}

fn phrase_buffer(context: AudioContext, voice: Voice) -> AudioBuffer {
  if @phrases.get((voice.kind, voice.note)) is some(known) { return known }

  samples = song.phrase(voice.kind, voice.note)
  buffer = context.create_buffer(1, samples.size, song.sample_rate)
  buffer.copy_to_channel(samples, 0)
  @phrases[(voice.kind, voice.note)] = buffer
  buffer
}
