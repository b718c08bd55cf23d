// Paints any target from its seed.
import ../rules/target { Kind, Target }
import ./brush { Brush }
import ./ellipticals
import ./nebulae
import ./plate { Plate, point }
import ./spirals
import ./stars

// All that the painter is told, so that a plate can be kept under its order. A seed alone wouldn't
// do, since two targets may draw the same one.
pub type Order { kind: Kind, seed: u32, is_famous: Bool, has_companion: Bool, width: Int }

pub fn Order.new(target: Target, width: Int) -> Order {
  Order {
    kind: target.kind,
    seed: target.seed,
    is_famous: target.is_famous,
    has_companion: target.features.has(:companion),
    width,
  }
}

pub fn paint(order: Order) -> Plate {
  var plate = Plate(order.width), brush = Brush(order.seed)
  match order.kind {
    :spiral => spirals.paint_spiral(edit plate, edit brush, has_bar: false)
    :barred_spiral => spirals.paint_spiral(edit plate, edit brush, has_bar: true)
    :edge_on => spirals.paint_edge_on(edit plate, edit brush)
    :collision => spirals.paint_collision(edit plate, edit brush)
    :ring_galaxy => spirals.paint_ring_galaxy(edit plate, edit brush)
    :elliptical => ellipticals.paint_elliptical(edit plate, edit brush)
    :cluster => ellipticals.paint_cluster(edit plate, edit brush)
    :nursery => nebulae.paint_emission(edit plate, edit brush)
    :planetary => nebulae.paint_planetary(edit plate, edit brush, has_lobes: not order.is_famous)
    :remnant => nebulae.paint_remnant(edit plate, edit brush)
    :star_knot => stars.paint_knot(edit plate, edit brush)
  }

  if order.has_companion { ellipticals.paint_companion(edit plate, edit brush) }

  // Nebulae lie in the Milky Way, where the stars are thicker.
  stars.paint_field(edit plate, edit brush, if order.kind.glow == :gas { 800 } else { 260 })
  plate.mark(:body, point(0.0, 0.0), 0.5)
  plate
}
