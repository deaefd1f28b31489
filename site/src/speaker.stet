// The browser's sound, behind a port so that a test can hear what's played.
import browser

pub port Speaker {
  // Plays these samples over and over, in place of any before.
  repeat(samples: [F64], rate: Int) within 10s -> started | no_sound
  hush() within 10s
}

var context: AudioContext? = none
var playing: AudioBufferSourceNode? = none

pub data WebAudio {}

pub WebAudio is Speaker {
  fn repeat(self, samples: [F64], rate: Int) -> Speaker.repeat {
    if not window.supports("AudioContext") { return :no_sound }
    start(samples, rate)
    :started
  }

  fn hush(self) -> Speaker.hush {
    stop()
    :ok
  }
}

fn start(samples: [F64], rate: Int) {
  stop()
  audio = context_at(rate)
  buffer = AudioBuffer(length: samples.size, sample_rate: rate)
  buffer.copy_to_channel(Float32Array(samples.map(sample => F32(sample))), 0)
  source = AudioBufferSourceNode(audio, buffer: buffer)
  source.loop = true
  source.connect(audio.destination)

  // Each loop takes up where the last one was, so a change sounds like one stream.
  source.start(0, audio.current_time.floor_mod(buffer.duration))
  @playing = source
}

// A browser resamples a whole context far more cleanly than it does one buffer.
fn context_at(rate: Int) -> AudioContext {
  if @context is some(current) {
    if current.sample_rate == F64(rate) { return current }
    close(current)
  }

  fresh = AudioContext(sample_rate: rate)
  @context = fresh
  fresh
}

action close(audio: AudioContext) {
  overlap if running

  await audio.close()
}

fn stop() {
  if @playing.take() is some(source) { source.stop() }
}
