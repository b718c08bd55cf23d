// The colors and the chance that the painters share.
import math { tau }
import random { Rng }
import extra/perlin { Noise }
import ./plate { Color, Disc, Point, point, polar }

pub const old_stars = Color { r: 1.0, g: 0.8, b: 0.55 }
pub const young_stars = Color { r: 0.5, g: 0.7, b: 1.0 }
pub const hydrogen = Color { r: 1.0, g: 0.22, b: 0.3 }
pub const oxygen = Color { r: 0.2, g: 0.8, b: 0.9 }
pub const sulfur = Color { r: 1.0, g: 0.55, b: 0.18 }
pub const white = Color { r: 1.0, g: 1.0, b: 1.0 }
pub const black = Color { r: 0.0, g: 0.0, b: 0.0 }

pub type Brush { rng: Rng }

pub fn Brush.new(seed: u32) -> Brush { Brush { rng: random.new(seed) } }

pub fn Brush.between(edit self, low: F64, high: F64) -> F64 { low + (high - low) * @rng.float() }
pub fn Brush.angle(edit self) -> F64 { @between(0.0, tau) }
pub fn Brush.chance(edit self, probability: F64) -> Bool { @rng.chance(probability) }

// Mostly near 0, and now and then near 1, as brightnesses are.
pub fn Brush.rarely(edit self, steepness: Int) -> F64 { @rng.float().powi(steepness) }

pub fn Brush.scatter(edit self, spread: F64) -> Point {
  point(@rng.normal(), @rng.normal()) * spread
}

pub fn Brush.anywhere(edit self) -> Point {
  point(@between(-plate.aspect, plate.aspect), @between(-1.0, 1.0))
}

pub fn Brush.disc(edit self, center: Point, radius: F64, squash: F64) -> Disc {
  Disc { center, radius, squash, turn: polar(1.0, @angle()) }
}

// A cloudy pattern from -1 to 1, whose largest lumps are `size` across.
pub type Clouds { noise: Noise }

pub fn Brush.clouds(edit self, size: F64, octaves: perlin.Octaves) -> Clouds {
  Clouds { noise: Noise { grid_spacing: size, seed: @rng.next(), octaves, gain: 0.58 } }
}

pub fn Clouds.at(self, at: Point) -> F64 { @noise.sample(at.x, at.y) }

// Thin winding threads, from 0 to 1. They lie where the clouds cross zero.
pub fn Clouds.threads(self, at: Point, width: F64) -> F64 { (-@at(at).abs() / width).exp() }

// Dust blocks blue light more than red.
pub fn behind_dust(light: Color, depth: F64) -> Color {
  Color {
    r: light.r * (-0.7 * depth).exp(),
    g: light.g * (-1.05 * depth).exp(),
    b: light.b * (-1.4 * depth).exp(),
  }
}
