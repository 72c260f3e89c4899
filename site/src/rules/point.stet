// The scene, and points in it. Everything here is in meters, and y points down.
import json { Json }

pub const scene_width = 32.0
pub const scene_height = 19.0
pub const river_level = 17.4

pub data Point { x: F64 = 0.0, y: F64 = 0.0 }
pub Point is vector
pub Point is Json

pub fn Point.times(self, other: Point) -> Point { Point { x: @x * other.x, y: @y * other.y } }
pub fn Point.dot(self, other: Point) -> F64 { @x * other.x + @y * other.y }
pub fn Point.length(self) -> F64 { @dot(self).sqrt() }
pub fn Point.distance_to(self, other: Point) -> F64 { (other - self).length() }

// The point that's this share of the way to `goal`.
pub fn Point.toward(self, goal: Point, share: F64) -> Point { self + (goal - self) * share }

// A vector of length 1. Zero has no direction, so it's given one.
pub fn Point.direction(self) -> Point {
  if @length() < 1e-9 { Point { x: 1.0 } } else { self / @length() }
}

// A quarter turn clockwise, as it's seen on the screen.
pub fn Point.turned(self) -> Point { Point { x: -@y, y: @x } }

pub fn meters(centimeters: Int) -> F64 { F64(centimeters) / 100.0 }
pub fn centimeters(length: F64) -> Int { (length * 100.0).round().to_int_clamped() }
