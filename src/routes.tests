import ./helpers { at, locators, reopened, resaved }
import ./index { Pointer, Query }
import ./mending { mend_queries }
import ./rough

// The last is never a heading, so a reference to it is a dead end.
const stop_labels: List<Text> = ["a", "a: b", "c", "d", "e", "f", "missing"]

type Stop = Int where 0 <= it <= 5
type Named = Int where 0 <= it <= 6
data Web { with_pages: List<Stop>, links: List<(Stop, Named)> } where with_pages.size <= 3

fn Web.has_pages(self, stop: Int) -> Bool {
  @with_pages.any(listed => listed == stop or (stop == 0 and listed == 1))
}

// A plain model: true if a reader who is sent to `start` finds pages at `end` within so many turns.
fn Web.leads(self, start: Int, end: Int, turns: Int) -> Bool {
  if @has_pages(start) { return start == end }
  turns > 0 and Set.of(@links).any(((from, to)) => from == start and @leads(to, end, turns - 1))
}

test "a chain of redirects is shortened" {
  expect resaved("a. See b\nb. See c; d\nc, 1\nd, 2")
    == "a\n  see c\n  see d\nb\n  see c\n  see d\nc, 1\nd, 2\n"
}

test "loops and dead ends become queries, which are written back" {
  text = "a\n  see b\nb\n  see a\nc\n  see nothing\nd, 1\n  see also e\ne\n  see d\n"
  index = rough.read(text)
  expect index.pointers.map(pointer => pointer.from) == [at("e")] and index.queries.size == 4
  expect resaved(text) == text
}

test "reading and mending both send readers just where following the references would" (web: Web) {
  var pointers = Set<Pointer>(), queries = Set<Query>()
  for (from, to) in web.links {
    ends = [0, 1, 2, 3, 4, 5].filter(
      end => end != from and max(end, from) > 1 and web.leads(to, end, turns: 5)
    )
    for end in ends {
      pointers.add(Pointer { from: at(stop_labels[from]), to: at(stop_labels[end]) })
    }

    if ends.is_empty() {
      queries.add(Query { from: at(stop_labels[from]), target: :typed(stop_labels[to]) })
    }
  }

  var index = Index.new()
  for stop in 0..6 {
    index.add(at(stop_labels[stop]), locators(if web.with_pages.has(stop) { "1" } else { "" }))
  }

  for (from, to) in web.links {
    index.add_query(Query { from: at(stop_labels[from]), target: :typed(stop_labels[to]) })
  }

  reread = reopened(index)
  mend_queries(edit index)
  for found in [reread, index] {
    expect Set.of(found.pointers) == pointers and Set.of(found.queries) == queries
  }
}
