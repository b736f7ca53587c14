// Colors a turned surface by the way that it faces.
import /site/src/rules/curve { Point }

pub data Color { red: F64, green: F64, blue: F64 }
pub Color is vector

pub fn rgb(red: F64, green: F64, blue: F64) -> Color { Color { red, green, blue } }

pub fn Color.css(self) -> Text { "rgb({exposed(@red)} {exposed(@green)} {exposed(@blue)})" }

// Bright light rolls off toward white, as it does on film.
pub fn exposed(light: F64) -> Int { (255.0 * (1.0 - (-light).exp())).to_int_clamped(0, 255) }

pub data Material { body: Color, polish: F64, glow: Color = rgb(0.0, 0.0, 0.0) }

pub const bronze = Material { body: rgb(0.74, 0.43, 0.16), polish: 1.0 }
pub const clay = Material { body: rgb(0.85, 0.6, 0.46), polish: 0.06 }

// `heat` goes from 0, which is cold, to 1.
pub fn hot_bronze(heat: F64) -> Material {
  Material { ..bronze, glow: rgb(3.0 * heat, 0.75 * heat * heat, 0.08 * heat * heat) }
}

pub fn Material.in_shadow(self) -> Material {
  Material { ..self, body: @body * 0.45, polish: @polish * 0.4, glow: @body * 0.07 }
}

// Lights up a ring to shave: blue where that lowers the tone, and rose where it raises it.
pub fn Material.highlighted(self, strength: F64) -> Material {
  tint = if strength < 0.0 { rgb(0.02, 0.62, 0.85) } else { rgb(1.4, 0.15, 0.45) }
  Material { ..self, glow: @glow + tint * (strength * strength) }
}

pub fn Material.where_cut(self) -> Color { @body * 2.6 + rgb(0.1, 0.25, 0.3) }

// `profile` points out of the surface where it crosses the picture on the right. `across` is how
// far round the ring the point is, from -1 at the left to 1.
pub fn Material.shade(self, profile: Point, across: F64) -> Color {
  right = profile.x * across
  up = -profile.y
  front = profile.x.abs() * (1.0 - across * across).sqrt()

  // A tall window is on the left, a smaller one on the right, and the furnace is low down beside
  // it.
  daylight = 0.16 + 0.8 * max(0.0, -0.55 * right + 0.55 * up + 0.5 * front)
  upright = bump(up, 0.3, 0.75)
  windows = (
    2.6 * bump(right, -0.42, 0.11) + 1.2 * bump(right, -0.4, 0.34) + 0.7 * bump(right, 0.52, 0.13)
  ) * upright
  furnace = rgb(0.55, 0.17, 0.04) * bump(right - 0.2 * up, 0.95, 0.2)
  @body * (daylight + @polish * windows) + furnace * (0.3 + 0.7 * @polish * @polish) + @glow
}

fn bump(value: F64, center: F64, width: F64) -> F64 { (-((value - center) / width).powi(2)).exp() }
