// The sounds of a swirl: when they play, and how Web Audio makes them on the spot.
import browser
import random
import tasks
import ./assay { Pay }
import ./game
import ./pan { Pan }
import ./saves
import ./shown_rival

const swirl_seconds = 1.6

pub live is_muted = saves.latest.is_muted

// A browser allows sound only after a click or a key press, so this is made for the first swirl.
var audio: AudioContext? = none

pub fn set_muted(is_off: Bool) { saves.change(notebook => notebook.is_muted = is_off) }

// If the browser can't make the sound, the game goes on without it.
pub action try_sound(swirled: Pan) {
  restart if running

  await tasks.isolated(() => play_sound(swirled, @is_muted)) catch _ { return }
}

fn play_sound(swirled: Pan, is_off: Bool) {
  claim if is_off { Speaker.play_swirl never called }

  if is_off { return }
  has_lost_gold = swirled.gold() != swirled.after(swirled.swirls.size - 1).gold()
  pay = Pay { assay: swirled.assay(), tips: game.tips.size }
  has_won = swirled.is_finished() and pay.against(shown_rival.opponent.assay()) == :won
  _ = await Speaker.play_swirl(has_lost_gold, has_won)
}

// Every sound goes through this port, so that a test can hear it. A browser may not answer until a
// phone call has ended, and by then the swirl is long over.
pub port Speaker {
  play_swirl(has_lost_gold: Bool, has_won: Bool) keeps within 3s
}

pub data WebAudio {}

pub WebAudio is Speaker {
  fn play_swirl(self, has_lost_gold: Bool, has_won: Bool) -> Speaker.play_swirl {
    await play(has_lost_gold, has_won)
    :ok
  }
}

fn play(has_lost_gold: Bool, has_won: Bool) {
  if not window.supports("AudioContext") { return }
  if @audio is none or @audio?.state == :closed { @audio = AudioContext() }
  context = copy (@audio else return)

  // Its clock stands still while it's suspended, so a sound that was started now would be saved up.
  if context.state != :running {
    await context.resume() catch _ { return }
  }

  slosh(context)
  if has_lost_gold { ring(context, [330.0, 247.0, 165.0], 0.5) }
  if has_won { ring(context, [523.25, 659.25, 783.99, 1046.5], 1.3) }
}

// Water is noise through a filter that rises and falls twice, as the pan goes round.
fn slosh(context: AudioContext) {
  now = context.current_time
  source = AudioBufferSourceNode(context, buffer: noise(context))
  filter = BiquadFilterNode(context, type: :bandpass)
  volume = GainNode(context)
  filter.frequency.set_value_at_time(300, now)
  volume.gain.set_value_at_time(0, now)
  for i, (pitch, loudness) in [(1300.0, 0.16), (500.0, 0.07), (1700.0, 0.13), (400.0, 0.0)] {
    at = now + swirl_seconds * F64(i + 1) / 4.0
    filter.frequency.exponential_ramp_to_value_at_time(pitch, at)
    volume.gain.linear_ramp_to_value_at_time(loudness, at)
  }

  source.connect(filter)
  filter.connect(volume)
  volume.connect(context.destination)
  source.start(now)
}

fn noise(context: AudioContext) -> AudioBuffer {
  rate = 16_000
  var rng = random.new(1)
  buffer = context.create_buffer(1, 2 * rate, rate)
  buffer.copy_to_channel(List.filled_by(2 * rate, _ => F32(2.0 * rng.float() - 1.0)), 0)
  buffer
}

fn ring(context: AudioContext, pitches: [F64], delay: F64) {
  for i, pitch in pitches {
    start = context.current_time + delay + 0.12 * F64(i)
    tone = OscillatorNode(context, frequency: pitch, type: :triangle)
    volume = GainNode(context)
    volume.gain.set_value_at_time(0.14, start)
    volume.gain.exponential_ramp_to_value_at_time(0.001, start + 0.8)
    tone.connect(volume)
    volume.connect(context.destination)
    tone.start(start)
    tone.stop(start + 0.8)
  }
}
