const small = Point { x: 1000, y: 1000 }
const large = Point { x: 5000, y: 1000 }

// The small hole has one place, and the large one has two.
const two_holes = Map.of([(small, 2000), (large, 4000)], ((at, radius)) => (at, Hole(:gap, radius)))

fn waiter(id: Int, at: Point, waited: Int) -> Whale {
  var whale = Whale(id, 1, 16, at)
  for _ in 0..waited { whale.tick() }
  whale
}

fn served(take line: List<Whale>) -> List<Int> {
  if line.size > most_whales or line.any(whale => whale.air < 1000) { panic("not a safe line") }
  if line.any(whale => places_at(two_holes, whale.refuge()) == 0) { panic("not at a hole") }
  take_turn(edit line, two_holes)
  line.filter(whale => whale.doing == :breathing).map(whale => whale.id).sorted()
}

expect served([]) == []

test "each hole admits its own lowest few" {
  line = [
    waiter(1, large, 10),
    waiter(2, small, 500),
    waiter(3, large, 30),
    waiter(4, small, 600),
    waiter(5, large, 20),
  ]
  expect served(line) == [3, 4, 5]
}

test "a tie goes to the whale that was ahead" {
  expect served([waiter(7, small, 5), waiter(2, small, 5)]) == [7]
}

test "a swimmer takes no place, however low its air" {
  var scout = waiter(1, small, 900)
  scout.venture(large)
  expect served([scout, waiter(2, small, 0)]) == [2]
}
