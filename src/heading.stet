// A heading is known by its place in the outline, so two that land in one place are one heading.

// `names` runs from the main heading down, as in ["dogs", "training"].
pub data Heading { names: List<Text> } where names.size > 0

pub fn Heading.main(name: Str) -> Heading { Heading { names: [name] } }

pub fn Heading.name(self) -> Str { @names[@names.size - 1] }

// A main heading is at depth 0.
pub fn Heading.depth(self) -> Size { @names.size - 1 }

pub fn Heading.label(self) -> Text { @names.join(": ") }

pub fn labels(headings: [Heading]) -> Text { headings.map(heading => heading.label()).join("; ") }

pub fn Heading.child(self, name: Str) -> Heading { Heading { names: @names + [Text(name)] } }

pub fn Heading.ancestor(self, depth: Size) -> Heading {
  require depth < @names.size

  Heading { names: @names[..depth + 1] }
}

// This heading and all those above it, from the main one down.
pub fn Heading.lineage(self) -> List<Heading> {
  claim every outer: Heading { result.has(outer) == @lies_in(outer) }

  List.filled_by(@names.size, depth => @ancestor(depth))
}

pub fn Heading.parent(self) -> Heading? {
  if @depth() == 0 { none } else { @ancestor(@depth() - 1) }
}

pub fn Heading.sibling(self, name: Str) -> Heading {
  Heading { names: @names[..@depth()] + [Text(name)] }
}

pub spec fn Heading.lies_in(self, outer: Heading) -> Bool {
  opaque
  outer.names.is_prefix_of(@names)
}

// True of `outer` itself, and of its subheadings at any depth.
pub fn Heading.is_within(self, outer: Heading) -> Bool {
  claim result == @lies_in(outer)

  outer.names.size <= @names.size and @names[..outer.names.size] == outer.names
}

// True if the two are the same, or one is under the other.
pub fn Heading.is_in_line_with(self, other: Heading) -> Bool {
  @is_within(other) or other.is_within(self)
}

// Says that this heading ends up at `place` when `from` is moved to `to` with its subheadings.
pub spec fn Heading.lands_at(self, place: Heading, from: Heading, to: Heading) -> Bool {
  opaque
  if @lies_in(from) { place.names == to.names + @names[from.names.size..] } else { place == self }
}

pub fn Heading.moved(self, from: Heading, to: Heading) -> Heading {
  claim @lands_at(result, from, to)

  if @is_within(from) { Heading { names: to.names + @names[from.names.size..] } } else { self }
}

pub proof fn lying_in_is_transitive(outer: Heading) {
  claim every inner: Heading, middle: Heading {
    if inner.lies_in(middle) and middle.lies_in(outer) { inner.lies_in(outer) }
  }
}
