// The sounds, which are all synthesized, and the button that silences them.
import browser
import icons { Icon }
import storage
import ./art/brush { scatter }
import ./game
import ./news { next_change }
import ./rules/advice
import ./rules/handover
import ./rules/vector { xy }

// A browser allows sound only after a click or a key press, so this is made for the first sound.
var audio: AudioContext? = none

live is_muted = storage.slot("muted", false)
live is_holding_breath = game.trip.caver.is_holding_breath()
live is_stuck = advice.tip(game.trip)?.is_urgent() else false
live shuffles = (game.trip.caver.odometer / 28.0).floor()
live find_count = game.trip.finds.size
live snap_count = game.trip.bag.snapped_roots.size
live beat = handover.beat_at(game.trip.seconds_in_cellar())

task breathe {
  run while game.is_under_way()

  loop {
    is_holding = await next_change(() => @is_holding_breath)
    if is_holding { hiss(700.0, 0.7, 0.3) } else { hiss(1400.0, 0.5, 0.15) }
  }
}

task shuffle {
  run while game.is_under_way()

  loop {
    _ = await next_change(() => @shuffles)
    hiss(260.0 + F64(Random.below(200)), 0.3, 0.2)
  }
}

task bump {
  run while game.is_under_way()

  loop {
    if await next_change(() => @is_stuck) { glide(150.0, 70.0, 0.25) }
  }
}

task snap {
  run while game.is_under_way()

  loop {
    if await next_change(() => @snap_count) > 0 { hiss(2400.0, 0.1, 0.7) }
  }
}

task chime {
  run while game.is_under_way()

  loop {
    if await next_change(() => @find_count) > 0 { play_tune([784.0, 988.0, 1319.0]) }
  }
}

task surprise {
  run while game.is_under_way()

  loop {
    match await next_change(() => @beat) {
      :startled => glide(300.0, 1100.0, 0.45)
      :reading => play_tune([392.0, 523.0, 659.0, 784.0])
      else => {}
    }
  }
}

task drip {
  run while game.phase == :underground

  loop {
    await sleep(Duration.from_ms(3000 + Random.below(5000)))
    if Window.is_visible() { glide(900.0, 1500.0 + F64(Random.below(900)), 0.09) }
  }
}

fn speakers() -> AudioContext? {
  if @is_muted.value or not game.is_under_way() { return none }
  if @audio is none and window.supports("AudioContext") { @audio = AudioContext() }
  @audio
}

// A volume that swells quickly and then dies away.
fn envelope(context: AudioContext, start: F64, seconds: F64, peak: F64) -> GainNode {
  volume = GainNode(context)
  volume.gain.set_value_at_time(0.0, start)
  volume.gain.linear_ramp_to_value_at_time(peak, start + seconds * 0.15)
  volume.gain.exponential_ramp_to_value_at_time(0.001, start + seconds)
  volume.connect(context.destination)
  volume
}

fn glide(from: F64, to: F64, seconds: F64, delay: F64 = 0.0) {
  context = speakers() else return
  start = context.current_time + delay
  tone = OscillatorNode(context)
  tone.frequency.set_value_at_time(from, start)
  tone.frequency.exponential_ramp_to_value_at_time(to, start + seconds)
  tone.connect(envelope(context, start, seconds, 0.08))
  tone.start(start)
  tone.stop(start + seconds)
}

fn play_tune(notes: [F64]) {
  for i, note in notes { glide(note, note, 0.5, delay: F64(i) * 0.13) }
}

fn hiss(pitch: F64, seconds: F64, peak: F64) {
  context = speakers() else return
  samples = (seconds * 16_000.0).to_int_clamped(1, 16_000)
  noise = AudioBuffer(length: samples, sample_rate: 16_000)
  noise.copy_to_channel(
    Float32Array(List.filled_by(samples, i => F32(scatter(xy(F64(i), 0.0), pitch) * 2.0 - 1.0))),
    0,
  )
  source = AudioBufferSourceNode(context, buffer: noise)
  filter = BiquadFilterNode(context, type: :bandpass, frequency: pitch)
  source.connect(filter)
  filter.connect(envelope(context, context.current_time, seconds, peak))
  source.start()
}

pub view Switch() {
  <button
    class="sound"
    aria-label="Mute"
    aria-pressed={@is_muted.value}
    on.click={@is_muted.set(not @is_muted.value)}
  >
    <Icon name={if @is_muted.value { icons.volume_x } else { icons.volume_2 }}/>
  </button>
}
