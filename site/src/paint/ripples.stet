// The rings, and the net wave that they make in each cell.
import browser
import ../rules/grid
import ../rules/rings { Ring, favored_by, ring_life, wave }
import ./brush { Brush, color_of }
import ./layout { cell_size, center_of }
import ./scene { Scene }

// How wide a ring is drawn before it has begun to spread.
pub const splash_radius = 14.0

// How bright a ring is when it's dimmed.
pub const dimmed = 0.15

// Gives each cell a bead for the side that leads there. Where the rings cancel, it has none. A bead
// is dimmed if all its rings are.
pub fn paint_waves(brush: Brush, scene: Scene, rings: [Ring], brightness: F64) {
  for cell in grid.all_cells() {
    net = wave(rings, cell)
    color = color_of(favored_by(net) else continue)
    (at, height) = (center_of(cell), F64(min(net.abs(), 4)))
    is_lit = rings.any(ring => ring.is_under(cell) and not scene.dims(ring))
    opacity = if is_lit { brightness } else { brightness * dimmed }
    if height > 1.0 {
      brush.glow(at, height * 13.0, color, opacity * height * 0.16)
    }

    brush.disc(at, 2.0 + height * 1.8, color.at(opacity * (0.4 + 0.15 * height)))
  }
}

// `spread` is how far the ring has got through its next step.
pub fn paint_ring(brush: Brush, ring: Ring, spread: F64, brightness: F64) {
  age = F64(ring.radius) + spread
  vigor = brightness * (1.0 - age / 10.0) * min(F64(ring_life) + 1.0 - age, 1.0)
  radius = max(age * cell_size, splash_radius)
  (at, color) = (center_of(ring.center), color_of(ring.side))
  brush.circle(at, radius - 8.0, 22.0, color.at(0.04 * vigor))
  brush.circle(at, radius - 2.0, 9.0, color.at(0.1 * vigor))
  brush.circle(at, radius - 9.0, 1.0, color.at(0.25 * vigor))
  brush.circle(at, radius, 1.2 + vigor * 1.6, color.at(0.9 * vigor))
}
