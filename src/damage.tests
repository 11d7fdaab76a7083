test "the search finds just the stretches that going through them all would" (
  given: List<(u8, u8)>,
  start: u8,
  extra: u8,
) {
  stretches = given.map(((first, more)) => Stretch { first, last: Int(first) + more })
  last = Int(start) + extra
  expect Damage(stretches).within(start, last + 1)
    == stretches.filter(stretch => stretch.first <= last and start <= stretch.last)
}
