// Makes up the families that come through the sound.
import random { Rng }
import ../rules/whale { Effort }
import ./pod { Family }

pub const largest = 8

const names: List<(Text, Text)> = [
  ("Aurora", "Pip"),
  ("Lantern", "Wisp"),
  ("Ivory", "Minnow"),
  ("Hoarfrost", "Pebble"),
  ("Solstice", "Dot"),
  ("Canary", "Sleet"),
  ("Polaris", "Ash"),
  ("Snowdrift", "Tern"),
  ("Halo", "Smudge"),
  ("Winterlight", "Fog"),
  ("Moonrise", "Slate"),
  ("Rime", "Flint"),
]

// Two scouts, some other adults, sometimes a yearling, and a calf.
pub fn family(number: Int, edit rng: Rng) -> Family {
  // Only the first two can go off by themselves, so the calf always has two others with it.
  claim 5 <= result.efforts.size <= largest
  claim every k, effort in result.efforts { whale.can_scout(effort) == (k < 2) }

  (name, calf_name) = names[number % names.size]
  var efforts: List<Effort> = [16, 17]
  for _ in 0..rng.between(2, 4) { efforts.push(rng.between(18, 22)) }
  if rng.chance(0.6) { efforts.push(rng.between(27, 32)) }
  efforts.push(rng.between(39, 50))
  Family { name, calf_name, efforts }
}
