// A season has seven pods, and nine minutes in which to get them through the sound.
import random { Rng }
import ../rules/chart { ticks_per_second }
import ../rules/sound { Sound }
import ./events { Warning }
import ./families
import ./migration
import ./outcome { Fate, Outcome, PodFate }
import ./pod { Family, Pod }

pub const pod_count = 7

// The migration has been going for this many ticks when the page opens, on a clock of 9:00.
pub const head_start = 24 * ticks_per_second
const length = 9 * 60 * ticks_per_second
const deep_cold_from = 5 * 60 * ticks_per_second

pub type Phase = mild | deep_cold | freeze_up

// The `families` are in the order that they come in, and `pod_ids` has those that have come.
pub type Season {
  pub readonly families: List<Family>,
  pub readonly pod_ids: List<Int> = [],
  pub readonly ticks_left: Int = head_start + length,
  pub readonly outcome: Outcome? = none,
}
  claim @families.size == 7 and @pod_ids.size <= 7 and @ticks_left >= 0
  claim if @outcome is some(outcome) { lists_each_family_once(outcome, @families) }

spec fn lists_each_family_once(outcome: Outcome, families: [Family]) -> Bool {
  outcome.pods.size == families.size and every number, pod in outcome.pods {
    pod.name == families[number].name and pod.whales == families[number].efforts.size
  }
}

// The result's total is the tally's.
pub proof fn result_counts_each_whale_once(season: Season) {
  claim if season.outcome is some(outcome) { outcome.whales() == season.whales() }
}

pub fn Season.new(families: List<Family>) -> Season {
  require families.size == pod_count

  Season { families }
}

// Only the three that start in the sound use up any of `rng`, so that a seed's season opens just as
// its endless migration does.
pub fn draw_families(edit rng: Rng) -> List<Family> {
  var drawn = List.filled_by(3, number => families.family(number, edit rng))
  var later = copy rng
  for number in 3..pod_count { drawn.push(families.family(number, edit later)) }
  drawn
}

pub fn Season.whales(self) -> Int { @families.sum(family => family.efforts.size) }

pub fn Season.phase(self) -> Phase {
  if @ticks_left == 0 { return :freeze_up }
  if @ticks_left <= deep_cold_from { :deep_cold } else { :mild }
}

pub fn Season.expects_pod(self) -> Bool { @pod_ids.size < pod_count }

// The next family comes into the sound, as the pod with this id.
pub fn Season.admit(edit self, id: Int) -> Family {
  proved require @expects_pod()

  @pod_ids.push(id)
  @families[@pod_ids.size - 1]
}

pub fn Season.tick(edit self) {
  if @outcome is none and @ticks_left > 0 { @ticks_left -= 1 }
}

// The warning that's due in this tick.
pub fn Season.warning(self) -> Warning? {
  if @outcome is not none { return none }
  if @ticks_left == deep_cold_from + 30 * ticks_per_second { return :deep_cold_soon }
  if @ticks_left == deep_cold_from { return :deep_cold_now }
  if @ticks_left == 60 * ticks_per_second { return :freeze_up_soon }
  none
}

// Ends the season if there's nothing left to wait for. `pods` are those that are in the sound.
pub fn Season.conclude(edit self, pods: [Pod], sound: Sound) {
  claim identical(self, Season { ..old self, outcome: @outcome })
  claim if old @outcome is not none { identical(self, old self) }

  // It comes only when no pod can go any farther, and it says truly where each one is.
  claim if old @outcome is none and @outcome is some(outcome) {
    (@pod_ids.size == 7 or @ticks_left == 0)
      and outcome.ticks_left == @ticks_left
      and (every pod in pods { is_settled_for_winter(pod, sound) })
      and every number, listed in outcome.pods { is_true(listed.fate, @pod_ids.get(number), pods) }
  }

  if @outcome is not none or (@expects_pod() and @phase() != :freeze_up) { return }
  if not pods.all(pod => pod.is_together_for_winter(sound)) { return }
  fates = List.filled_by(pod_count, number => PodFate {
    name: @families[number].name,
    whales: @families[number].efforts.size,
    fate: @fate_of(number, pods),
  })

  @outcome = Outcome { pods: fates, ticks_left: @ticks_left }
}

spec fn is_settled_for_winter(pod: Pod, sound: Sound) -> Bool {
  pod.plan == :wintering and every whale in sound.whales {
    if whale.pod == pod.id { whale.is_at(pod.home()) }
  }
}

spec fn is_true(fate: Fate, id: Int?, pods: [Pod]) -> Bool {
  match fate {
    :never_came => id is none
    :reached_sea => id is not none and every pod in pods { pod.id != id }
    :wintering(distance) => any pod in pods { pod.id == id and pod.home().x + distance == 21_900 }
  }
}

// The sea is the only way out of the sound.
fn Season.fate_of(self, number: Int, pods: [Pod]) -> Fate {
  id = @pod_ids.get(number) else return :never_came
  pod = pods.first_where(pod => pod.id == id) else return :reached_sea
  :wintering(migration.sea_x - pod.home().x)
}
