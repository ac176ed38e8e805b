// Which holes are too near a place for a new one to open there. The player's pushes and the tide
// both keep to this. Distances are in centimeters.
import ../rules/chart { Point }
import ../rules/hole { Hole }
import ../rules/sound { Sound }

// A hole shows if its radius is at least this. The picture may have no water in a smaller one.
pub const least_visible = 500

// Holes that are closer together than this would be one hole.
const from_showing_hole = 1100

// One that has frozen over, or nearly, only counts if it's right at hand. From any farther, a push
// would go to a hole that can't be seen.
const from_frozen_hole = 366

pub fn showing_holes_near(place: Point, sound: Sound) -> List<Point> {
  holes_within(from_showing_hole, place, sound, hole => hole.radius >= least_visible)
}

pub fn frozen_holes_near(place: Point, sound: Sound) -> List<Point> {
  holes_within(from_frozen_hole, place, sound, hole => hole.radius < least_visible)
}

pub fn has_room_at(place: Point, sound: Sound) -> Bool {
  showing_holes_near(place, sound).is_empty() and frozen_holes_near(place, sound).is_empty()
}

fn holes_within(
  reach: Int,
  place: Point,
  sound: Sound,
  counts: pure fn(Hole) -> Bool,
) -> List<Point> {
  sound.holes.keys().filter(
    at => at.distance_to(place) < reach and sound.holes.get(at) is some(hole) and counts(hole)
  )
}
