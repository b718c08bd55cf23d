// A supernova, which is painted over its host's plate. It's as bright as its own signal makes it,
// however clear the rest of the picture is.
import ../rules/supernova { Supernova }
import ../rules/target { confidence }
import ./brush { white, young_stars }
import ./labels { Label }
import ./plate { Mark, Plate, polar }
import ./stars

const circle_radius = 0.09

// Any nearer the middle, a faint star would be lost in the glare.
const core_radius = 0.33

// Turning by this again and again spreads points evenly round a circle.
const golden_angle = 2.399963

const places_tried = 120

const longest_tie = 0.5

// All that the painter is told. It stops changing at 5 sigma.
pub data NewStar { first_night: Int, sigma_tenths: Int }

pub fn NewStar.new(star: Supernova) -> NewStar {
  NewStar { first_night: star.first_night, sigma_tenths: min(star.sigma_tenths(), 10 * confidence) }
}

// Each has its own place in the outskirts of its galaxy, clear of the features and their labels,
// and with room for its own nearby.
pub fn locate(plate: Plate, labeled: [Label], first_night: Int) -> Mark? {
  galaxy = try plate.galaxy
  places = List.filled_by(places_tried, attempt => {
    turn = F64(first_night * places_tried + attempt)
    own = polar(0.4 + 0.45 * (turn * 0.755).floor_mod(1.0), turn * golden_angle)

    // Labels may cover both ends of a thin galaxy, so later attempts stray further from its disc.
    astray = polar(0.004 * F64(attempt), turn)
    Mark { subject: :supernova, at: galaxy.to_plate(own) + astray, radius: circle_radius }
  })

  usable = places.filter(mark => {
    (mark.at - galaxy.center).length() > core_radius and mark.at.y.abs() + circle_radius < 1.0
  })

  ranked = usable.sorted_by(mark => labels.crowding(mark, labeled))
  ranked.first_where(mark => labels.place_beside(mark, labeled).tie_length() < longest_tie)
    else ranked.first()
}

pub fn NewStar.paint(self, edit plate: Plate, mark: Mark) {
  tint = white.mix(young_stars, 0.35)
  share = F64(@sigma_tenths) / F64(10 * confidence)
  plate.glow(mark.at, 0.014, tint * (5.0 * share.powi(3)))

  // Once it's caught, it outshines every other star in the picture.
  if @sigma_tenths >= 10 * confidence {
    stars.paint_star(edit plate, mark.at, 70.0, tint)
    plate.glow(mark.at, 0.028, tint * 2.5)
  }
}
