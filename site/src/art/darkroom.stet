// Develops a plate into pixels, under as much noise as a picture's clarity leaves.
import random
import ./plate { Plate }

// The noise in a pixel at a clarity of 1, on the scale of a plate's colors.
const noise_at_one = 3.6

// A noisy picture is dimmed to fit the screen, so its grain is never stronger than this.
const strongest_grain = 0.3

const sky_level = 0.035
const tone_steps = 512.0
const tone_count = 4096

// The grain is a square tile, which is laid over a picture at different offsets.
const tile_width = 512
const tile_size = tile_width * tile_width * 3

pub type Darkroom { grain: List<F32>, tones: List<u8> }

pub fn Darkroom.new() -> Darkroom {
  tones = List.filled_by(tone_count, step => {
    u8((255.0 * (1.0 - (-1.5 * F64(step) / tone_steps).exp())).to_int_clamped(0, 255))
  })

  Darkroom { grain: make_grain(), tones }
}

// Some of the grain is shared by a block of pixels. Without those blotches the eye would pick out
// large, faint shapes long before they were confirmed.
fn make_grain() -> List<F32> {
  var rng = random.new(1), grain = List<F32>()
  blotches = List.filled_by(tile_size / 3, _ => rng.normal())
  for row in 0..tile_width {
    for column in 0..tile_width {
      small = blotches[row / 2 * tile_width + column / 2]
      large = blotches[(256 + (row + 1) / 4) * tile_width + (column + 1) / 4]
      gray = 0.68 * rng.normal() + 0.45 * small + 0.22 * large
      for _ in 0..3 { grain.push(F32(gray + 0.42 * rng.normal())) }
    }
  }

  grain
}

// Returns red, green, blue and alpha for each pixel. At a clarity of 0 there's only static.
pub fn Darkroom.develop(self, plate: Plate, clarity: F64) -> List<u8> {
  gain = clarity / clarity.hypot(noise_at_one / strongest_grain)
  noise = noise_at_one / clarity.hypot(noise_at_one / strongest_grain)
  floor = sky_level + 0.35 * noise

  // New exposures slowly replace one pattern of grain with the next, so the noise seems to simmer.
  age = (1.0 + clarity).ln() * 9.0
  pattern = age.to_int_clamped(0, 1_000)
  (fading, rising) = (noise * (1.0 - age.floor_mod(1.0)).sqrt(), noise * age.floor_mod(1.0).sqrt())

  var pixels = List.filled(plate.width * plate.height * 4, u8(255))
  for row in 0..plate.height {
    var older = grain_start(pattern, row), newer = grain_start(pattern + 1, row)
    for column in 0..plate.width {
      pixel = row * plate.width + column
      for channel in 0..3 {
        level = floor
          + gain * F64(plate.levels[pixel * 3 + channel])
          + fading * F64(@grain[older + channel])
          + rising * F64(@grain[newer + channel])
        pixels[pixel * 4 + channel] = @tones[(level * tone_steps).to_int_clamped(0, tone_count - 1)]
      }

      (older, newer) = ((older + 3) % tile_size, (newer + 3) % tile_size)
    }
  }

  pixels
}

fn grain_start(pattern: Int, row: Int) -> Int {
  ((row + pattern * 197) * tile_width + pattern * 83) * 3 % tile_size
}
