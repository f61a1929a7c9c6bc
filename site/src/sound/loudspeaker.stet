// Plays the sounds through Web Audio. It's behind a port so that a test can hear what's played.
import browser
import ../rules/cast { Person }
import ../rules/melody { Melody }
import ../rules/utterance { Utterance }
import ./filter { rate }
import ./piano { Tune }
import ./rails { rails }
import ./voice { murmur }

pub port Loudspeaker {
  // A browser allows sound only after a click or a key press, so call this from one.
  switch_on()

  // Plays an utterance from `elapsed` milliseconds into it.
  say(said: Utterance, elapsed: Int, pace: F64)
  hush()

  // The speed is from 0 to 1.
  roll(speed: F64)
  play(tune: Tune)
  set_muted(is_muted: Bool)
}

// A sound that's playing, with its own volume control.
data Playing { source: AudioBufferSourceNode, volume: GainNode }

data Mixer { context: AudioContext, master: GainNode }

var mixer: Mixer? = none
var wheels: Playing? = none
var speech: Playing? = none
var music: Playing? = none

// Each voice comes from its seat.
table pan(person: Person) -> F64 {
  :pomfret => -0.6
  :teo     => -0.35
  :you     => 0.0
  :quiet   => 0.15
  :adair   => 0.35
  :captain => 0.6
}

pub data WebAudio {}

pub WebAudio is Loudspeaker {
  fn switch_on(self) { wake() }

  fn say(self, said: Utterance, elapsed: Int, pace: F64) { start_speech(said, elapsed, pace) }

  fn hush(self) { fade_all() }

  fn roll(self, speed: F64) { set_speed(speed) }

  fn play(self, tune: Tune) { start_music(tune) }

  fn set_muted(self, is_muted: Bool) {
    set_volume(if is_muted { 0.0 } else { 1.4 })
  }
}

fn wake() {
  if @mixer is not none { return resume() }
  if not window.supports("AudioContext") { return }
  context = AudioContext()
  master = GainNode(context)
  master.connect(context.destination)
  @mixer = Mixer { context, master }
  playing = start(rails(), volume: 0.0) else return
  playing.source.loop = true
  @wheels = playing
}

// A phone may suspend the sound for a call. If it won't resume, the captions carry on alone.
action resume() {
  overlap if running

  context = @mixer?.context else return
  await context.resume() catch _ {}
}

fn start(samples: [F32], volume: F64 = 1.0, side: F64 = 0.0, skip: F64 = 0.0) -> Playing? {
  Mixer { context, master } = try @mixer
  buffer = AudioBuffer(length: samples.size, sample_rate: rate)
  buffer.copy_to_channel(samples, 0)
  playing = Playing {
    source: AudioBufferSourceNode(context, buffer: buffer),
    volume: GainNode(context, gain: volume),
  }

  playing.source
    .connect(playing.volume)
    .connect(StereoPannerNode(context, pan: side))
    .connect(master)
  playing.source.start(0, skip)
  playing
}

fn fade(sound: Playing?) {
  playing = sound else return
  now = playing.source.context.current_time
  playing.volume.gain.set_target_at_time(0, now, 0.012)
  playing.source.stop(now + 0.1)
}

fn start_speech(said: Utterance, elapsed: Int, pace: F64) {
  if @mixer is none { return }
  fade(@speech)
  samples = murmur(Melody(said), said.speaker(), pace)
  @speech = start(samples, side: pan(said.speaker()), skip: F64(elapsed) / pace / 1000.0)
}

fn start_music(tune: Tune) {
  if @mixer is none { return }
  fade(@music)
  @music = start(piano.play(tune))
}

fn fade_all() {
  fade(@speech.take())
  fade(@music.take())
}

fn set_speed(speed: F64) {
  playing = @wheels else return
  now = playing.source.context.current_time
  playing.volume.gain.set_target_at_time(speed.sqrt() * 0.8, now, 0.08)
  playing.source.playback_rate.set_target_at_time(0.4 + 0.6 * speed, now, 0.08)
}

fn set_volume(volume: F64) {
  Mixer { context, master } = @mixer else return
  master.gain.set_target_at_time(volume, context.current_time, 0.02)
}
