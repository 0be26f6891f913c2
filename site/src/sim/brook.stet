// The brook, in which nothing can be planted.
import shading { Vec2, sin }

// The brook winds across the meadow. `middle` is how far along it is, on average.
pub data Brook { middle: F32, half_width: F32, phase: F32 }

// How far a place is from the water's edge. It's negative in the water.
pub fn Brook.distance(self, at: Vec2) -> F32 {
  bend = sin(at.y * 0.062 + @phase) * 8 + sin(at.y * 0.15 + @phase * 2.3) * 2.2
  (at.x - @middle - bend).abs() - @half_width * (1 + sin(at.y * 0.11 + @phase * 5) * 0.2)
}
