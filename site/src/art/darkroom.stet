// Develops a plate into pixels, under as much noise as a picture's clarity leaves. This runs for
// every frame of a night, so it works in whole numbers.
import random
import ./plate { Plate, full_level }

// The noise in a pixel at a clarity of 1, on the scale of a plate's colors.
const noise_at_one = 4.0

// A noisy picture is dimmed to fit the screen, so its grain is never stronger than this.
const strongest_grain = 0.3

const sky_level = 0.03
const tone_count = 2048

// A weight of 1, when a pixel's signal and grain are mixed.
const full_weight = 1024

// The grain is a square tile, which is laid over a picture at different offsets.
const tile_width = 256
const tile_size = tile_width * tile_width * 3

pub type Darkroom { grain: List<i16>, tones: List<u8> }

pub fn Darkroom.new() -> Darkroom {
  tones = List.filled_by(tone_count, level => {
    u8((255.0 * (1.0 - (-1.5 * F64(level) / full_level).exp())).to_int_clamped(0, 255))
  })

  Darkroom { grain: make_grain(), tones }
}

// Some of the grain is shared by a block of pixels. Without those blotches the eye would pick out
// large, faint shapes long before they were confirmed.
fn make_grain() -> List<i16> {
  var rng = random.new(1), grain = List<i16>()
  small = List.filled_by(tile_width * tile_width / 4, _ => rng.normal())
  large = List.filled_by(tile_width * tile_width / 16, _ => rng.normal())
  for row in 0..tile_width {
    for column in 0..tile_width {
      gray = 0.68 * rng.normal()
        + 0.45 * small[row / 2 * tile_width / 2 + column / 2]
        + 0.22 * large[row / 4 * tile_width / 4 + column / 4]
      tint = 0.45 * rng.normal()
      for level in [gray + tint, gray, gray - tint] {
        grain.push(i16((level * full_level).to_int_clamped(-30_000, 30_000)))
      }
    }
  }

  grain
}

type Weight = Int where 0 <= it <= full_weight

fn weight(share: F64) -> Weight {
  (share * F64(full_weight)).round().to_int_clamped(0, full_weight)
}

// Returns red, green, blue and alpha for each pixel. At a clarity of 0 there's only static.
pub fn Darkroom.develop(self, plate: Plate, clarity: F64) -> List<u8> {
  dimming = clarity.hypot(noise_at_one / strongest_grain)
  (signal, noise) = (weight(clarity / dimming), noise_at_one / dimming)
  floor = ((sky_level + 0.25 * noise) * full_level).to_int_clamped(0, tone_count)

  // New exposures slowly replace one pattern of grain with the next, so the noise seems to simmer.
  age = (1.0 + clarity).ln() * 9.0
  (pattern, share) = (age.to_int_clamped(0, 1_000), age.floor_mod(1.0))
  (fading, rising) = (weight(noise * (1.0 - share).sqrt()), weight(noise * share.sqrt()))

  var pixels = List.filled(plate.width * plate.height * 4, u8(255)), from = 0, to = 0
  for row in 0..plate.height {
    var older = grain_start(pattern, row), newer = grain_start(pattern + 1, row)
    for _ in 0..plate.width {
      for channel in 0..3 {
        mixed = signal * plate.levels[from + channel]
          + fading * @grain[older + channel]
          + rising * @grain[newer + channel]
        pixels[to + channel] = @tones[(floor + (i32(mixed) >> 10)).clamp(0, tone_count - 1)]
      }

      (from, to) = (from + 3, to + 4)
      older = if older + 3 < tile_size { older + 3 } else { 0 }
      newer = if newer + 3 < tile_size { newer + 3 } else { 0 }
    }
  }

  pixels
}

fn grain_start(pattern: Int, row: Int) -> Int {
  ((row + pattern * 97) * tile_width + pattern * 83) * 3 % tile_size
}
