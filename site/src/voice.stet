// The sound of the sound: belugas whistle, and ice knocks. It's all off until it's asked for.
import browser
import ./life/events { Event }
import ./rules/chart { Point }

pub var is_on = false

// A browser allows sound only after a click or a key press, so this is made when it's turned on.
var audio: AudioContext? = none

pub fn toggle() {
  @is_on = not @is_on
  if @audio is none and window.supports("AudioContext") { @audio = AudioContext() }
}

pub fn play(event: Event) {
  match event {
    :called(from) => {
      pitch = 900.0 + F64(Random.below(900))
      glide([pitch, pitch * 1.6, pitch * 1.2, pitch * 1.9, pitch * 1.5], 0.7, 0.035, from)
    }
    :cracked(at) | :broke_through(at) => glide([420.0, 110.0, 70.0, 50.0], 0.5, 0.12, at)
    :turned_back(_) | :reached_sea(_, _) | :warned(_) => {}
  }
}

// Plays one tone that slides through these pitches, from the side of the window where it happened.
fn glide(pitches: [F64], seconds: F64, loudness: F64, at: Point) {
  if not @is_on { return }
  context = @audio else return
  now = context.current_time
  tone = OscillatorNode(context)
  tone.frequency.set_value_at_time(pitches[0], now)
  for k in 1..pitches.size {
    tone.frequency.exponential_ramp_to_value_at_time(
      pitches[k],
      now + seconds * F64(k) / F64(pitches.size),
    )
  }

  volume = GainNode(context, gain: 0.0)
  volume.gain.linear_ramp_to_value_at_time(loudness, now + 0.02)
  volume.gain.exponential_ramp_to_value_at_time(0.001, now + seconds)
  side = StereoPannerNode(context, pan: F64(at.x) / F64(chart.width) * 1.6 - 0.8)
  tone.connect(volume)
  volume.connect(side)
  side.connect(context.destination)
  tone.start(now)
  tone.stop(now + seconds)
}
