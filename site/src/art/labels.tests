import ../rules/catalog
import ./painter

// Some points along a label's tie, from the label to the edge of its circle.
fn tie(label: Label) -> List<Point> {
  rim = label.mark.at + (label.anchor() - label.mark.at).normalize_or_zero() * label.mark.radius
  List.filled_by(11, step => label.anchor().mix(rim, F64(step) / 10.0))
}

fn covers(label: Label, at: Point) -> Bool {
  inside = at - label.top_left()
  0.001 < inside.x < label.size().x - 0.001 and 0.001 < inside.y < label.size().y - 0.001
}

test "in any sky, each circle is tied to a label that covers no feature or tie" (seed: u32) {
  set_time_limit(120s)
  for target in catalog.targets(seed) {
    painted = painter.paint(painter.Order(target, 4))
    marks = painted.marks.filter(it => it.feature != :body and target.features.has(it.feature))
    labels = arrange(marks)
    for mark in marks {
      label = labels.first_where(it => it.mark == mark) else panic("a circle has no label")

      // The tie shows, and is less than half as long as the picture is high.
      expect 0.02 < label.tie_length() < 1.0
      for at in tie(label) + [mark.at] { expect not labels.any(other => covers(other, at)) }
      for corner in [label.top_left(), label.top_left() + label.size()] {
        expect corner.x.abs() < aspect + 0.001 and corner.y.abs() < 1.001
      }
    }
  }
}
