// What the observatory is made of, and what can be bought for it.
import json { Json }

pub table Part | title: Str {
  mirror       | "Mirror"
  camera       | "Camera"
  site         | "Site"
}

// A mirror's rating is its width in centimeters. A camera's or a site's is the noise that it adds
// to a picture. Each part's models are bought in the order of their rank.
pub table Model | part: Part | rank: Int | rating: Int | price: Int | title: Str {
  mirror_15     | :mirror    | 0         | 15          | 0          | "15 cm mirror"
  mirror_20     | :mirror    | 1         | 20          | 150        | "20 cm mirror"
  mirror_30     | :mirror    | 2         | 30          | 700        | "30 cm mirror"
  mirror_45     | :mirror    | 3         | 45          | 1_800      | "45 cm mirror"
  mirror_70     | :mirror    | 4         | 70          | 3_500      | "70 cm mirror"
  mirror_100    | :mirror    | 5         | 100         | 5_000      | "100 cm mirror"
  uncooled      | :camera    | 0         | 60          | 0          | "Secondhand camera"
  fan_cooled    | :camera    | 1         | 30          | 120        | "Fan-cooled camera"
  peltier       | :camera    | 2         | 12          | 800        | "Peltier camera"
  cryogenic     | :camera    | 3         | 4           | 2_000      | "Cryogenic camera"
  backyard      | :site      | 0         | 60          | 0          | "Backyard"
  orchard       | :site      | 1         | 25          | 400        | "Old orchard"
  hilltop       | :site      | 2         | 6           | 1_400      | "Dark hilltop"
}

pub Model is Json

pub data Gear { mirror: Model = :mirror_15, camera: Model = :uncooled, site: Model = :backyard }
  where mirror.part == :mirror and camera.part == :camera and site.part == :site

pub Gear is Json

pub const finest = Gear { mirror: :mirror_100, camera: :cryogenic, site: :hilltop }

pub fn Gear.fitted(self, part: Part) -> Model {
  match part {
    :mirror => @mirror
    :camera => @camera
    :site => @site
  }
}

pub fn Gear.is_next(self, model: Model) -> Bool { model.rank == @fitted(model.part).rank + 1 }

pub fn Gear.upgraded(self, model: Model) -> Gear {
  claim result.fitted(model.part) == model
  claim every part: Part { part == model.part or result.fitted(part) == @fitted(part) }

  match model.part {
    :mirror => Gear { ..self, mirror: model }
    :camera => Gear { ..self, camera: model }
    :site => Gear { ..self, site: model }
  }
}

// What it cost to get here, which is the price of each fitted model and of all those before it.
pub fn Gear.cost(self) -> Int {
  Model.all.sum(model => if model.rank <= @fitted(model.part).rank { model.price } else { 0 })
}

pub fn Gear.area(self) -> Int { @mirror.rating * @mirror.rating }
pub fn Gear.noise(self) -> Int { @camera.rating + @site.rating }

// Money is never wasted, since each upgrade widens the mirror or lowers the noise, and harms
// neither.
pub proof fn upgrades_help(gear: Gear, model: Model) {
  require gear.is_next(model)

  spec better = gear.upgraded(model)
  claim better.area() >= gear.area() and better.noise() <= gear.noise()
  claim better.area() > gear.area() or better.noise() < gear.noise()
}

test "a new observatory is offered the second model of each part" {
  expect Model.all.filter(model => Gear {}.is_next(model)) == [:mirror_20, :fan_cooled, :orchard]
}

expect Model.all.all(model => not finest.is_next(model))
