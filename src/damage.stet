// Finds the damaged stretches that a sector meets, without going through all the others.
import ./simulator { Stretch }

// The entries are sorted by their first samples, and form a search tree: the one in the middle of
// any range is its root, and the two halves are its branches.
pub type Damage { entries: List<Entry> }

// `order` is the stretch's place among those given, and `reach` is the last sample of any stretch
// in the tree that it's the root of.
data Entry { stretch: Stretch, order: Size, reach: Size }

pub fn Damage.new(stretches: [Stretch]) -> Damage {
  var entries = List<Entry>()
  for order, stretch in stretches { entries.push(Entry { stretch, order, reach: stretch.last }) }
  entries.sort_by(entry => entry.stretch.first)
  _ = set_reaches(edit entries)
  Damage { entries }
}

fn set_reaches(edit tree: [Entry]) -> Size {
  if tree.is_empty() { return 0 }
  root = tree.size / 2
  below = max(set_reaches(edit tree[..root]), set_reaches(edit tree[root + 1..]))
  tree[root].reach = max(tree[root].reach, below)
  tree[root].reach
}

// Returns the stretches that have a sample in `start..end`. They're in the order that they were
// given, since that decides which of the drive's random numbers each one gets.
pub fn Damage.within(self, start: Size, end: Int) -> List<Stretch> {
  var found = List<Entry>()
  collect(@entries, start, end, edit found)
  found.sort_by(entry => entry.order)
  found.map(entry => entry.stretch)
}

fn collect(tree: [Entry], start: Size, end: Int, edit found: List<Entry>) {
  root = tree.size / 2
  entry = tree.get(root) else return
  if entry.reach < start { return }
  collect(tree[..root], start, end, edit found)
  if entry.stretch.first >= end { return }
  if entry.stretch.last >= start { found.push(entry) }
  collect(tree[root + 1..], start, end, edit found)
}
