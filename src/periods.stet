// The period before "See" may be part of the name or not, so the other lines have to say.
import ./heading { Heading }

// A name as one line gives it. `spellings` is as in a `rough_line.Line`.
pub data TypedName { usual: Text, spellings: List<Text> }

// Returns the heading that each line means. Its path runs from the main heading down.
pub fn headings_meant(paths: [List<TypedName>]) -> List<Heading> {
  var settled = List.filled(paths.size, List<Text>())
  var rows = List.filled_by(paths.size, row => row), depth = 0
  while not rows.is_empty() {
    var given = Set<List<Text>>()
    for row in rows.sorted_by(each => (paths[each][depth].turn(), each)) {
      name = paths[row][depth]
      found = name.spellings.filter(spelling => given.has(settled[row] + [spelling]))
      settled[row].push(if found is [only] { only } else { name.usual })
      given.add(settled[row])
    }

    depth += 1
    rows.retain(row => paths[row].size > depth)
  }

  settled.map(names => Heading { names })
}

// The surer lines are settled first, for the rest to go by. After those with no doubt come those
// whose period is further on, as in `“Go”. See`, and then those that keep it, as in `Co. (see`.
fn TypedName.turn(self) -> (Size, Int, Bool) {
  typed = @spellings.first() else return (0, 0, false)
  (@spellings.size, -(typed.find_last('.') else 0), @usual != typed)
}
