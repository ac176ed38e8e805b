// What the page says about the migration, in words and figures.
import ./life/events { Event }
import ./life/migration { Migration }
import ./life/outcome { Fate, Outcome }
import ./life/pod { Pod }
import ./life/strength { full }
import ./rules/chart { Point }
import ./rules/hole { News }
import ./rules/sound { Sound }
import ./rules/whale { Whale, full_lungs }

// An endless migration has no `clock`, and never an `outcome`.
pub data Report {
  tally: Text = "0",
  clock: Text? = none,
  outcome: Outcome? = none,
  pods: List<PodReport> = [],
  strength: StrengthReport = StrengthReport {},
}

pub data StrengthReport { percent: Int = 100, can_open_hole: Bool = true }
pub data PodReport { key id: Int, name: Text, range: Text, status: Text, lungs: List<Lungs> }
pub data Lungs { key id: Int, percent: Int, is_breathing: Bool, is_calf: Bool }

// The pods are listed from west to east, as they are in the picture.
pub fn of(migration: Migration) -> Report {
  pods = migration.pods.sorted_by(pod => pod.home().x).map(pod => of_pod(pod, migration.sound))
  strength = StrengthReport {
    percent: migration.strength.left * 100 / full,
    can_open_hole: migration.can_open_hole(),
  }

  season = migration.season
    else return Report { tally: "{migration.whales_at_sea}", pods, strength }
  Report {
    tally: "{migration.whales_at_sea} of {season.whales()}",
    clock: clock(season.ticks_left),
    outcome: migration.outcome(),
    pods,
    strength,
  }
}

fn clock(ticks: Int) -> Text {
  seconds = ticks.ceil_div(chart.ticks_per_second)
  "{seconds / 60}:{(seconds % 60).zero_pad(2)}"
}

fn of_pod(pod: Pod, sound: Sound) -> PodReport {
  PodReport {
    id: pod.id,
    name: pod.name,
    range: "{pod.calf_name} can swim {in_meters(pod.range() / 100)}",
    status: status(pod, sound),
    lungs: pod.members.filter_map(id => sound.whale(id)).map(whale => lungs(whale, pod)),
  }
}

fn lungs(whale: Whale, pod: Pod) -> Lungs {
  Lungs {
    id: whale.id,
    percent: whale.air * 100 / full_lungs,
    is_breathing: whale.doing == :breathing,
    is_calf: whale.id == pod.calf,
  }
}

fn status(pod: Pod, sound: Sound) -> Text {
  match pod.plan {
    :searching if pod.is_nursing() => "Resting while {pod.calf_name} nurses."
    :searching => why_waiting(pod, sound)
    :gathering(to) => "Gathering for a crossing of {distance(pod, to)}."
    :crossing(to) => how_crossing(pod, to, sound)
    :retreating => turning_back
    :wintering if pod.is_together_for_winter(sound) => "Wintering at this hole."
    :wintering => "Wintering here, once its scouts are home."
    :leaving | :gone => "In open water at last."
  }
}

const turning_back = "Turning back while there's air."
const memory_seconds = hole.memory_ticks / chart.ticks_per_second

// A pod acts on its outlook in the next tick, so this says already that it turns back from ice.
fn how_crossing(pod: Pod, to: Point, sound: Sound) -> Text {
  match pod.outlook(to, sound) {
    :committed | :news_confirmed => "Crossing {distance(pod, to)} on one breath."
    :news_stale(news) => "Chancing it on news that's {age(news)} old."
    :news_forgotten => "Chancing it on news that's over {memory_seconds} s old."
    :ice_seen => turning_back
  }
}

fn why_waiting(pod: Pod, sound: Sound) -> Text {
  nearest = pod.prospects(sound).min_by(((at, _)) => pod.home().distance_to(at))
  (at, news) = nearest else return "Scouting. No hole is known ahead."
  if pod.home().distance_to(at) > pod.range() {
    return "The next hole is {distance(pod, at)} on: too far for {pod.calf_name}."
  }

  if pod.finds_crowded(at, sound) { return "Waiting for room at the next hole." }
  if news.is_fresh() { return "A hole has been sighted, {distance(pod, at)} on." }
  "News that's {age(news)} old isn't worth {distance(pod, at)}."
}

fn distance(pod: Pod, to: Point) -> Text {
  in_meters(whole_meters(pod.home().distance_to(to), pod.range()))
}

// A line never breaks at this space.
fn in_meters(number: Int) -> Text { "{number}\u{a0}m" }

// A distance reads as farther than the range on the card just when it is.
fn whole_meters(distance: Int, range: Int) -> Int {
  claim if distance >= 0 and range >= 0 {
    (result > range / 100) == (distance > range) and (result * 100 - distance).abs() < 100
  }

  rounded_up = distance.ceil_div(100)
  if distance > range { rounded_up } else { min(rounded_up, range / 100) }
}

fn age(news: News) -> Text { "{news.age / chart.ticks_per_second} s" }

pub fn headline(outcome: Outcome) -> Text {
  "{outcome.whales_at_sea()} of {outcome.whales()} whales reached open water"
}

pub fn time_to_spare(outcome: Outcome) -> Text? {
  if outcome.is_won() {
    "Every pod is out, with {clock(outcome.ticks_left)} to spare."
  } else {
    none
  }
}

pub fn fate(of_pod: Fate) -> Text {
  match of_pod {
    :reached_sea => "reached open water"
    :wintering(distance) => "wintering {in_meters((distance + 50) / 100)} west of the sea"
    :never_came => "never entered the sound"
  }
}

pub fn notice(event: Event) -> Text? {
  match event {
    :reached_sea(pod, whales) => "All {whales} of the {pod} pod have reached open water."
    :turned_back(pod) => "The news was too old, and the {pod} pod has turned back."
    :warned(:deep_cold_soon) => "The deep cold comes in 30 seconds."
    :warned(:deep_cold_now) =>
      "The deep cold has begun. The tide cracks no more holes, and a push costs twice the strength."
    :warned(:freeze_up_soon) => "Freeze-up comes in a minute. No pod will set out after that."
    :called(_) | :cracked(_) | :broke_through(_) => none
  }
}
