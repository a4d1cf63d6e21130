// Sets of whole numbers, such as the years or ages in a condition. They're kept as ranges, so a
// wide range costs no more than a narrow one.

// Both ends are included.
pub data Span { first: Int, last: Int } where first <= last

pub Span is Ordered

pub fn Span.has(self, number: Int) -> Bool { @first <= number <= @last }

pub type Numbers { pub readonly spans: List<Span> }
  // So equal sets compare and print alike.
  claim are_in_order_and_apart(@spans)

pub spec fn are_in_order_and_apart(spans: [Span]) -> Bool {
  every later in 0..spans.size {
    every earlier in 0..later { spans[earlier].last + 1 < spans[later].first }
  }
}

pub fn Numbers.has(self, number: Int) -> Bool { @spans.any(span => span.has(number)) }

// The spans may be in any order, and may overlap.
pub fn Numbers.of(spans: [Span]) -> Numbers {
  claim every number: Int { result.has(number) == spans.any(span => span.has(number)) }

  var merged = List<Span>()
  ordered = spans.sorted_by(span => span.first)
  for at, span in ordered {
    invariant every done in merged {
      every rest in ordered[at..] { done.first <= rest.first }
    }

    invariant every number: Int {
      merged.any(done => done.has(number)) == ordered[..at].any(done => done.has(number))
    }

    if merged.last() is some(previous) and joined(previous, span) is some(both) {
      merged[merged.size - 1] = both
    } else {
      merged.push(span)
    }
  }

  Numbers { spans: merged }
}

// Returns none if there's a number between the two.
fn joined(a: Span, b: Span) -> Span? {
  claim match result {
    some(both) => every number: Int { both.has(number) == (a.has(number) or b.has(number)) }
    none => a.last + 1 < b.first or b.last + 1 < a.first
  }

  start = max(a.first, b.first)
  end = min(a.last, b.last)
  if start > end and start - 1 > end { return none }
  Span { first: min(a.first, b.first), last: max(a.last, b.last) }
}

pub fn Numbers.lowest(self) -> Int? {
  claim match result {
    some(number) => @has(number) and every other: Int {
      if @has(other) { number <= other }
    }
    none => every number: Int { not @has(number) }
  }

  @spans.first()?.first
}

pub fn Numbers.highest(self) -> Int? { @spans.last()?.last }

// The distance from the lowest number to the highest.
pub spec fn Numbers.width(self) -> Int {
  claim result >= 0

  if @spans.is_empty() { 0 } else { @spans[@spans.size - 1].last - @spans[0].first }
}

// Whether the set has a number at or below the edge, and another above it.
pub spec fn Numbers.surrounds(self, edge: Int) -> Bool {
  not @spans.is_empty() and @spans[0].first <= edge < @spans[@spans.size - 1].last
}

pub fn Numbers.union(self, other: Numbers) -> Numbers {
  claim every number: Int { result.has(number) == (@has(number) or other.has(number)) }

  Numbers.of(@spans + other.spans)
}

pub fn Numbers.intersection(self, other: Numbers) -> Numbers {
  claim every number: Int { result.has(number) == (@has(number) and other.has(number)) }

  var spans = List<Span>()
  for at, span in @spans {
    invariant every number: Int {
      spans.any(done => done.has(number))
        == (@spans[..at].any(done => done.has(number)) and other.has(number))
    }

    spans.append(other.within(span).spans)
  }

  Numbers.of(spans)
}

pub fn Numbers.within(self, bounds: Span) -> Numbers {
  claim every number: Int { result.has(number) == (@has(number) and bounds.has(number)) }

  var spans = List<Span>()
  for at, span in @spans {
    invariant every number: Int {
      spans.any(done => done.has(number))
        == (@spans[..at].any(done => done.has(number)) and bounds.has(number))
    }

    first = max(span.first, bounds.first)
    last = min(span.last, bounds.last)
    if first <= last { spans.push(Span { first, last }) }
  }

  Numbers.of(spans)
}

pub fn Numbers.below(self, limit: Int) -> Numbers {
  claim every number: Int { result.has(number) == (@has(number) and number < limit) }

  if limit == Int.min_value() { return Numbers.of([]) }
  @within(Span { first: Int.min_value(), last: limit - 1 })
}

pub fn Numbers.only(self, number: Int) -> Numbers { @within(Span { first: number, last: number }) }

pub fn Numbers.overlaps(self, other: Numbers) -> Bool {
  claim result or every number: Int { not (@has(number) and other.has(number)) }

  @spans.any(a => other.spans.any(b => a.first <= b.last and b.first <= a.last))
}

pub fn Numbers.includes(self, other: Numbers) -> Bool {
  claim if result {
    every number: Int {
      if other.has(number) { @has(number) }
    }
  }

  other.spans.all(inner => @spans.any(outer => outer.has(inner.first) and outer.has(inner.last)))
}

// Writes the set as a table would, as in "1, 3..5".
pub Numbers is Shown {
  fn text(self) -> Text {
    @spans
      .map(span => if span.first == span.last {
        "{span.first}"
      } else {
        "{span.first}..{span.last}"
      })
      .join(", ")
  }
}
