// What became of a season's pods.

// A pod winters this many centimeters west of the sea.
pub type Fate = reached_sea | wintering(west_of_sea: Int) | never_came

pub data PodFate { name: Text, whales: Int, fate: Fate }

// The pods are in the order that they came, or would have. `ticks_left` is what the clock had.
pub data Outcome { pods: List<PodFate>, ticks_left: Int }

pub fn Outcome.whales(self) -> Int { @pods.sum(pod => pod.whales) }

pub fn Outcome.whales_at_sea(self) -> Int {
  @pods.sum(pod => if pod.fate == :reached_sea { pod.whales } else { 0 })
}

pub fn Outcome.is_won(self) -> Bool { @pods.all(pod => pod.fate == :reached_sea) }
