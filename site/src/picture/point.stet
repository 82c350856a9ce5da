// Points on the slate, and the small sums that every drawing needs.
import math { pi }

// y points down.
pub data Point { x: F64, y: F64 }
pub Point is vector

pub fn Point.new(x: F64, y: F64) -> Point { Point { x, y } }
pub fn Point.distance_to(self, other: Point) -> F64 { (other.x - @x).hypot(other.y - @y) }
pub fn Point.angle_to(self, other: Point) -> F64 { (other.y - @y).atan2(other.x - @x) }
pub fn Point.toward(self, other: Point, share: F64) -> Point { self + (other - self) * share }

// Turned clockwise about the origin, as the canvas turns things.
pub fn Point.turned(self, angle: F64) -> Point {
  Point(@x * angle.cos() - @y * angle.sin(), @x * angle.sin() + @y * angle.cos())
}

// Part of the way along a leap that rises `height` above the straight line.
pub fn Point.leap(self, other: Point, share: F64, height: F64) -> Point {
  @toward(other, share) - Point(0.0, height * (share * pi).sin())
}

// Runs from 0 to 1 as `value` goes from `from` to `to`, and stays there on either side.
pub fn progress(value: F64, from: F64, to: F64) -> F64 {
  ((value - from) / (to - from)).clamp(0.0, 1.0)
}

// A number from 0 to 1 that looks random, but is the same in every frame.
pub fn noise(index: Int, salt: Int) -> F64 {
  ((F64(index) * 12.9898 + F64(salt) * 78.233).sin() * 43758.5453).floor_mod(1.0)
}

// The same, from -1 to 1.
pub fn wobble(index: Int, salt: Int) -> F64 { 2.0 * noise(index, salt) - 1.0 }
