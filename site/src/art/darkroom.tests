import ./plate { color, point }

fn evenly_lit(level: F64) -> Plate {
  var plate = Plate(120)
  plate.wash(point(0.0, 0.0), 2.0, _ => color(level, level, level))
  plate
}

// The average and the standard deviation of a picture's green.
fn measure(pixels: [u8]) -> (F64, F64) {
  greens = pixels.chunks(4).map(pixel => F64(pixel[1]))
  mean = greens.sum() / F64(greens.size)
  (mean, (greens.sum(green => (green - mean).powi(2)) / F64(greens.size)).sqrt())
}

test "with no light, nothing of the target shows" {
  darkroom = Darkroom()
  static = darkroom.develop(evenly_lit(0.0), 0.0)
  expect darkroom.develop(evenly_lit(5.0), 0.0) == static
  expect measure(static).1 > 30.0
}

test "twice the clarity leaves half the grain" {
  darkroom = Darkroom()
  grain = [40.0, 80.0, 160.0].map(clarity => measure(darkroom.develop(evenly_lit(0.4), clarity)).1)
  expect (grain[0] / grain[1]).is_near(2.0, 0.15) and (grain[1] / grain[2]).is_near(2.0, 0.15)
}

// A noisy picture is dimmed, so what grows is how far a shape stands out from the grain.
test "twice the clarity makes a shape stand out twice as far, from the first half hour on" {
  darkroom = Darkroom()
  contrasts = [2.5, 5.0, 10.0, 20.0, 40.0].map(clarity => {
    levels = [0.3, 0.4, 0.5].map(level => measure(darkroom.develop(evenly_lit(level), clarity)))
    (levels[2].0 - levels[0].0) / levels[1].1
  })

  for at in 1..contrasts.size {
    expect (contrasts[at] / contrasts[at - 1]).is_near(2.0, 0.15)
  }
}
