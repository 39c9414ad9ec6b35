// A mark is a run of samples in which something happens. This file keeps two of the page's rules:
// marks that are too close to separate go together, and a line is only fitted clear of all marks.
import ./units { Decibels }

// The samples from `from` up to `to`, which is left out.
pub data Span { from: Size, to: Size } where from <= to

pub fn Span.size(self) -> Size { @to - @from }

pub fn Span.has(self, index: Int) -> Bool { @from <= index < @to }

// Whether the span has this sample, or ends just before it.
pub fn Span.reaches(self, index: Int) -> Bool { @from <= index <= @to }

pub fn Span.overlaps(self, other: Span) -> Bool { max(@from, other.from) < min(@to, other.to) }

// `peak` is the spike's level, and `height` is how far that is above the trace just before it.
pub data Spike { peak: Decibels, height: Decibels, is_clipped: Bool = false }

// A plunge is a fall into the noise. The trace comes back from a dip.
pub type Shape = launch | spike(Spike) | step | plunge | dip

// A spike's span includes the blind stretch after it, in which the receiver is still recovering.
pub data Mark { span: Span, shape: Shape }

pub fn Mark.spike(self) -> Spike? {
  if @shape is :spike(spike) { spike } else { none }
}

// Marks that are reported as one event.
pub type Cluster { pub readonly span: Span, pub readonly marks: List<Mark> }
  claim @marks.size > 0 and @span.from == @marks[0].span.from
  claim every mark in @marks { @span.from <= mark.span.from and mark.span.to <= @span.to }
  claim any mark in @marks { mark.span.to == @span.to }
  claim every mark in @marks { mark.span.from <= @marks[@marks.size - 1].span.from }

// Whether each mark but the first has less than `gap` clear samples before it.
pub spec fn is_chained(marks: [Mark], gap: Size) -> Bool {
  every later in 1..marks.size {
    any earlier in 0..later { marks[later].span.from < marks[earlier].span.to + gap }
  }
}

// Puts marks together wherever there are fewer than `gap` clear samples between them.
pub fn cluster(marks: [Mark], gap: Size) -> List<Cluster> {
  // No mark is dropped or reported twice.
  claim is_permutation(result.flat_map(it => it.marks), marks)

  // Marks that are reported apart have room for a line between them.
  claim every later in 0..result.size {
    every earlier in 0..later { result[earlier].span.to + gap <= result[later].span.from }
  }

  // Marks are only reported together when they have to be.
  claim every it in result { is_chained(it.marks, gap) }

  in_order = marks.sorted_by(it => it.span.from)
  var clusters = List<Cluster>()
  for done, mark in in_order {
    invariant clusters.flat_map(it => it.marks) == in_order[..done]

    if clusters.last() is some(last) and mark.span.from - last.span.to < gap {
      span = Span { from: last.span.from, to: max(last.span.to, mark.span.to) }
      joined = Cluster { span, marks: last.marks + [mark] }
      _ = clusters.pop()
      clusters.push(joined)
    } else {
      clusters.push(Cluster { span: mark.span, marks: [mark] })
    }
  }

  clusters
}

// Whether every mark is either inside the span, or at least `gap` samples from it.
pub spec fn stands_apart(span: Span, all_marks: [Mark], gap: Size) -> Bool {
  every mark in all_marks {
    mark.span.to + gap <= span.from
      or span.to + gap <= mark.span.from
      or (span.from <= mark.span.from and mark.span.to <= span.to)
  }
}

// No other event's mark is within `gap` of an event.
pub proof fn cluster_stands_apart(clusters: [Cluster], index: Int, all_marks: [Mark], gap: Size) {
  require 0 <= index < clusters.size
  require is_permutation(clusters.flat_map(it => it.marks), all_marks)
  require every later in 0..clusters.size {
    every earlier in 0..later { clusters[earlier].span.to + gap <= clusters[later].span.from }
  }

  claim stands_apart(clusters[index].span, all_marks, gap)
}

// What a mark reaches, its event does.
pub proof fn a_cluster_reaches(clusters: [Cluster], all_marks: [Mark], index: Int) {
  require is_permutation(clusters.flat_map(it => it.marks), all_marks)
  require any mark in all_marks { mark.span.reaches(index) }
  claim any it in clusters { it.span.reaches(index) }

  prove any mark in clusters.flat_map(it => it.marks) { mark.span.reaches(index) }
}

pub spec fn is_clear(span: Span, marks: [Mark]) -> Bool {
  every mark in marks { min(span.to, mark.span.to) <= max(span.from, mark.span.from) }
}

// Returns the clear samples that lead up to `to`, going back no farther than `limit`.
pub fn clear_before(marks: [Mark], to: Size, limit: Size) -> Span {
  require limit <= to
  claim result.to == to and limit <= result.from and is_clear(result, marks)
  claim result.from == limit
    or any mark in marks { mark.span.from < to and result.from == min(mark.span.to, to) }

  var from = limit
  for mark in marks {
    if mark.span.from < to { from = max(from, min(mark.span.to, to)) }
  }

  Span { from, to }
}

// Returns the clear samples that start at `from`, going on no farther than `limit`.
pub fn clear_after(marks: [Mark], from: Size, limit: Size) -> Span {
  require from <= limit
  claim result.from == from and result.to <= limit and is_clear(result, marks)
  claim every mark in marks {
    mark.span.to <= from or result.to <= max(mark.span.from, from)
  }

  claim result.to == limit or any mark in marks {
    from < mark.span.to and result.to == max(mark.span.from, from)
  }

  var to = limit
  for mark in marks {
    if from < mark.span.to { to = min(to, max(mark.span.from, from)) }
  }

  Span { from, to }
}
