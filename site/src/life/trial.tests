// One pod by itself in a sound with no tide, for the tests of pods and of their cards.
import random { Rng }
import ../rules/chart { Point }
import ../rules/hole { Kind, Radius }
import ../rules/sound { Sound }
import ../rules/whale { Effort }
import ./events { Event }
import ./pod { Family, Pod }

pub const home = Point { x: 3000, y: 6000 }

pub fn east_by(distance: Int) -> Point { Point.nearest(home.x + distance, home.y) }

// The calf can swim 83 strokes, which is 49.8 meters.
const usual_efforts: List<Effort> = [16, 16, 20, 30, 40]

pub data Trial { sound: Sound, pod: Pod, rng: Rng, events: List<Event> = [] }

// The pod has just come, and there's no hole but its own.
pub fn Trial.at_home(efforts: [Effort] = usual_efforts, radius: Radius = 6000) -> Trial {
  var sound = Sound()
  sound.open(home, radius)
  pod = Pod(1, Family { name: "Test", calf_name: "Tiny", efforts }, home, edit sound)
  Trial { sound, pod, rng: random.new(1) }
}

// The pod has just heard a hole being opened.
pub fn Trial.new(ahead: Point, kind: Kind = :gap, efforts: [Effort] = usual_efforts) -> Trial {
  var trial = Trial.at_home(efforts: efforts)
  trial.sound.open(ahead, 6000, kind: kind)
  trial.pod.hear_ice(ahead)
  trial
}

// The pod's half of a tick. The sound's comes after it.
pub fn Trial.think(edit self, is_winter: Bool = false) {
  @pod.think(edit @sound, edit @rng, edit @events, is_winter: is_winter)
}

pub fn Trial.run(edit self, ticks: Int, growth: Radius = 0, is_winter: Bool = false) {
  for _ in 0..ticks {
    @think(is_winter: is_winter)
    @sound.tick(_ => growth)
  }
}
