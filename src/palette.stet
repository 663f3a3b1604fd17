// The colors. The program paints its own background, so they suit light and dark terminals alike.
import extra/tui { Color }

pub const night = Color.rgb(14, 14, 26)
pub const floors = [Color.rgb(20, 20, 36), Color.rgb(31, 31, 52)]
pub const text = Color.rgb(236, 236, 248)
pub const muted = Color.rgb(160, 160, 176)  // Any bluer, and 16 colors would make it dark blue.
pub const warning = Color.rgb(255, 128, 112)
pub const gold = Color.rgb(255, 208, 64)

// Returns a hue of the color wheel, with channels that run from `low` to `high`.
pub fn rainbow(degrees: Int, low: u8, high: u8) -> Color {
  :rgb(
    channel(degrees, low, high),
    channel(degrees - 120, low, high),
    channel(degrees - 240, low, high),
  )
}

// A channel is at its highest within 60 degrees of its own hue, and at its lowest beyond 120.
fn channel(degrees: Int, low: u8, high: u8) -> u8 {
  distance = ((degrees + 180).floor_mod(360) - 180).abs()
  u8(low + (Int(high) - low) * (120 - distance).clamp(0, 60) / 60)
}

expect rainbow(0, 0, 255) == :rgb(255, 0, 0)
expect rainbow(-120, 0, 255) == :rgb(0, 0, 255)
expect rainbow(450, 100, 200) == :rgb(150, 200, 100)
