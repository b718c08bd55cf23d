// Where the circles' labels go. A picture is ruled into lines, and each label gets one to itself,
// so two can't meet however wide their words turn out. Distances are a plate's.
import ../rules/target { Target }
import ./plate { Mark, Point, aspect, point }

const line_count = 13
const line_height = 2.0 / F64(line_count)

// These are generous on the smallest phone, where a label is largest beside its picture.
const letter_width = 0.06
const padding = 0.09

// A label keeps this far from any circle, so that its tie shows.
const clearance = 0.03

// A label is tried at this many steps along each line.
const steps = 40

// `across` goes from 0, against the picture's left edge, to 1, against its right.
pub data Label { mark: Mark, line: Int, across: F64 }

data Layout { labels: List<Label>, cost: F64 }

spec fn have_own_lines(labels: [Label]) -> Bool {
  every later in 0..labels.size {
    0 <= labels[later].line < line_count
      and every earlier in 0..later { labels[earlier].line != labels[later].line }
  }
}

// Features that are still to be found are given their places too, so that no label ever moves.
pub fn for_features(target: Target, marks: [Mark]) -> List<Label> {
  arrange(
    marks.filter(mark => target.features.any(it => it != :body and mark.subject == :feature(it)))
  )
}

// One more label, which leaves the others where they are.
pub fn place_beside(mark: Mark, placed: [Label]) -> Label {
  claim is_free(result.line, placed)

  best_place(mark, placed.map(label => label.mark) + [mark], placed).0
}

// How many of these labels would cover some of another circle, and then how many of their own
// circles would cross it, which matters less.
pub fn crowding(mark: Mark, placed: [Label]) -> (Int, Int) {
  covering =
    placed.count(label => (label.nearest_to(mark.at) - mark.at).length() < mark.radius + clearance)
  crossing = placed.count(label => {
    apart = (label.mark.at - mark.at).length()
    is_inside_large_circle = label.mark.radius > 0.25 and apart + mark.radius < label.mark.radius
    apart < label.mark.radius + mark.radius and not is_inside_large_circle
  })

  (covering, crossing)
}

pub fn arrange(marks: [Mark]) -> List<Label> {
  claim result.size == marks.size and have_own_lines(result)

  // The first to choose may take the only good line for another, so each has a turn at going first.
  var best = place_in_order(marks)
  for first in 1..marks.size {
    layout = place_in_order(marks[first..] + marks[..first])
    if layout.cost < best.cost { best = layout }
  }

  best.labels
}

fn place_in_order(marks: [Mark]) -> Layout {
  claim result.labels.size == marks.size and have_own_lines(result.labels)

  var labels = List<Label>(), cost = 0.0
  for mark in marks {
    (label, its_cost) = best_place(mark, marks, labels)
    labels.push(label)
    cost += its_cost
  }

  Layout { labels, cost }
}

// The best place on the lines that are still free, and its cost.
fn best_place(mark: Mark, marks: [Mark], placed: [Label]) -> (Label, F64) {
  claim is_free(result.0.line, placed)

  var best: (Label, F64)? = none
  for line in 0..line_count {
    if placed.any(label => label.line == line) { continue }
    for step in 0..=steps {
      choice = Label { mark, line, across: F64(step) / F64(steps) }

      // Looking for faults is slow, and most places have lost already.
      if best is some((_, lowest)) and choice.awkwardness() >= lowest { continue }
      cost = choice.awkwardness() + 10.0 * F64(choice.fault_count(marks, placed))
      if best is some((_, lowest)) and cost >= lowest { continue }
      best = (choice, cost)
    }
  }

  best else panic("every line has a label")
}

spec fn is_free(line: Int, placed: [Label]) -> Bool {
  0 <= line < line_count and every label in placed { label.line != line }
}

fn Label.size(self) -> Point {
  point(F64(@mark.title().size) * letter_width + padding, line_height)
}

fn Label.top_left(self) -> Point {
  point(@across * (2.0 * aspect - @size().x) - aspect, F64(@line) * line_height - 1.0)
}

fn Label.nearest_to(self, at: Point) -> Point { at.max(@top_left()).min(@top_left() + @size()) }

// Where the tie from its circle meets a label.
pub fn Label.anchor(self) -> Point { @nearest_to(@mark.at) }

// The same point, as shares of the way across and down the label. Words that are hung from there
// stay in the label's space, and touch the tie, however small they are.
pub fn Label.anchor_share(self) -> Point { (@anchor() - @top_left()).over(@size()) }

pub fn Label.tie_length(self) -> F64 { (@anchor() - @mark.at).length() - @mark.radius }

// A label should be close to its circle, squarely beside it, and away from the middle.
fn Label.awkwardness(self) -> F64 {
  middle = @top_left() + @size() * 0.5
  @tie_length() + 0.2 * (middle - @mark.at).length() - 0.15 * middle.length()
}

fn Label.fault_count(self, marks: [Mark], placed: [Label]) -> Int {
  marks.count(mark => @hides(mark))
    + placed.count(other => @hides_tie_of(other) or other.hides_tie_of(self))
}

// A label may lie in a larger circle that has its own inside, as a shell has a white dwarf, but not
// over the middle of it.
fn Label.hides(self, mark: Mark) -> Bool {
  is_nested = (@mark.at - mark.at).length() + @mark.radius < mark.radius
  gap = (@nearest_to(mark.at) - mark.at).length()
  if is_nested { gap == 0.0 } else { gap < mark.radius + clearance }
}

fn Label.hides_tie_of(self, other: Label) -> Bool {
  steps.any_below(step => {
    at = other.anchor().mix(other.mark.at, F64(step) / F64(steps))
    (at - other.mark.at).length() >= other.mark.radius and @nearest_to(at) == at
  })
}
