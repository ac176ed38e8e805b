test "every family fits the sound, and its last whale is its weakest" (seed: u32, number: u8) {
  var rng = random.new(seed)
  efforts = family(number, edit rng).efforts
  expect 5 <= efforts.size <= largest and efforts.last() == efforts.max()
}
