// What the address asks for: /?seed=7 names a migration, and /?endless has no season.
import browser
import ./life/migration { Mode }

fn query() -> URLSearchParams { URLSearchParams(window.location.search) }

pub fn mode() -> Mode {
  if query().has("endless") { :endless } else { :season }
}

pub fn seed() -> Int? { try query().get("seed")?.to_int() }

// An address that names a seed goes on naming the one that's being played.
pub fn update_seed(next: Int) {
  if seed() is not none { window.history.replace_state(none, "", "/?seed={next}") }
}
