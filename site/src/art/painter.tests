import ../rules/catalog

test "every feature that pays is circled once, inside the picture" {
  seed: u32 = each(1, 2, 3)
  for target in catalog.targets(seed) {
    marks = paint(Order(target, 16)).marks
    for feature in target.features {
      expect marks.count(mark => mark.subject == :feature(feature)) == 1
    }

    for mark in marks {
      expect mark.at.x.abs() < plate.aspect and mark.at.y.abs() < 1.0
    }
  }
}

fn level_at(painted: Plate, at: plate.Point) -> Int {
  half = F64(painted.height) / 2.0
  column = ((at.x + plate.aspect) * half).to_int_clamped(0, painted.width - 1)
  row = ((at.y + 1.0) * half).to_int_clamped(0, painted.height - 1)
  painted.levels[(row * painted.width + column) * 3]
}

test "a companion is painted where it's circled, and only if the target has one" {
  lonely = Target { ..catalog.targets(1)[0], features: [:body] }
  accompanied = paint(Order(Target { ..lonely, features: [:body, :companion] }, 120))
  mark = accompanied.marks.first_where(it => it.subject == :feature(:companion))
    else panic("it has no mark")
  expect level_at(accompanied, mark.at) > level_at(paint(Order(lonely, 120)), mark.at) + 30
}
