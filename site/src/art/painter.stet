// Paints any target from its seed.
import ../rules/target { Target }
import ./brush { Brush }
import ./ellipticals
import ./nebulae
import ./plate { Plate, point }
import ./spirals
import ./stars

pub fn paint(target: Target, width: Int) -> Plate {
  var plate = Plate(width), brush = Brush(target.seed)
  match target.kind {
    :spiral => spirals.paint_spiral(edit plate, edit brush, has_bar: false)
    :barred_spiral => spirals.paint_spiral(edit plate, edit brush, has_bar: true)
    :edge_on => spirals.paint_edge_on(edit plate, edit brush)
    :collision => spirals.paint_collision(edit plate, edit brush)
    :ring_galaxy => spirals.paint_ring_galaxy(edit plate, edit brush)
    :elliptical => ellipticals.paint_elliptical(edit plate, edit brush)
    :cluster => ellipticals.paint_cluster(edit plate, edit brush)
    :nursery => nebulae.paint_emission(edit plate, edit brush)
    :planetary => nebulae.paint_planetary(edit plate, edit brush, has_lobes: not target.is_famous)
    :remnant => nebulae.paint_remnant(edit plate, edit brush)
    :star_knot => stars.paint_knot(edit plate, edit brush)
  }

  if target.features.has(:companion) { ellipticals.paint_companion(edit plate, edit brush) }

  // Nebulae lie in the Milky Way, where the stars are thicker.
  stars.paint_field(edit plate, edit brush, if target.kind.glow == :gas { 800 } else { 260 })
  plate.mark(:body, point(0.0, 0.0), 0.5)
  plate
}
