import ../rules/catalog
import ./new_star
import ./painter

// Some points along a label's tie, from the label to the edge of its circle.
fn tie(label: Label) -> List<Point> {
  rim = label.mark.at + (label.anchor() - label.mark.at).normalize_or_zero() * label.mark.radius
  List.filled_by(11, step => label.anchor().mix(rim, F64(step) / 10.0))
}

fn covers(label: Label, at: Point) -> Bool {
  inside = at - label.top_left()
  0.001 < inside.x < label.size().x - 0.001 and 0.001 < inside.y < label.size().y - 0.001
}

test "in any sky, each circle is tied to a label that covers no feature or tie" (seed: u32) {
  set_time_limit(120s)
  for target in catalog.targets(seed) {
    painted = painter.paint(painter.Order(target, 4))
    marks = painted.marks.filter(
      it => target.features[1..].any(feature => it.subject == :feature(feature))
    )
    labels = arrange(marks)
    for mark in marks {
      label = labels.first_where(it => it.mark == mark) else panic("a circle has no label")

      // The tie shows, and is less than half as long as the picture is high.
      expect 0.02 < label.tie_length() < 1.0
      for at in tie(label) + [mark.at] { expect not labels.any(other => covers(other, at)) }
      for corner in [label.top_left(), label.top_left() + label.size()] {
        expect corner.x.abs() < aspect + 0.001 and corner.y.abs() < 1.001
      }
    }
  }
}

fn expect_supernovae_clear(seed: u32, night: Int) {
  for target in catalog.targets(seed).filter(it => it.kind.is_galaxy) {
    painted = painter.paint(painter.Order(target, 4))
    labels = for_features(target, painted.marks)
    mark = new_star.locate(painted, labels, night) else panic("it has no place")
    expect mark.at.x.abs() + mark.radius < aspect and mark.at.y.abs() + mark.radius < 1.0
    expect labels.all(other => (other.nearest_to(mark.at) - mark.at).length() > mark.radius)

    label = place_beside(mark, labels)
    expect 0.02 < label.tie_length() < 1.0
    for other in labels + [label] { expect not covers(label, other.mark.at) }
  }
}

test "in any galaxy, a supernova is clear of the features' labels, and its own covers nothing" (
  seed: u32,
  night: u16,
) {
  set_time_limit(120s)
  expect_supernovae_clear(seed, night)
}

// These are a thin galaxy with a label over each end, a crowded pair, a spiral whose near lines are
// all taken, and a ring whose nucleus a label would cover.
test "a supernova finds room in the most awkward galaxies" {
  (seed, night) = each((265_729, 0), (9_492, 52), (7_057, 32), (5_156, 108))
  expect_supernovae_clear(u32(seed), night)
}
