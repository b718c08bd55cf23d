// A picture of one target, which is every exposure of it so far, stacked.
import json { Json }
import ./calendar { slot_minutes }
import ./light { clarity_tenths }
import ./target { Edition, Feature, Target, hint_confidence }

pub type Picture {
  pub readonly target: Target,
  pub readonly light: Size = 0,
  pub readonly minutes: Size = 0,
  // How much light it had when its prints were last sold.
  printed_light: Size = 0,
}
  claim @printed_light <= @light

pub Picture is Json

pub fn Picture.new(take target: Target) -> Picture { Picture { target } }

// The figure that the player is shown, which is rounded down.
pub fn Picture.clarity_tenths(self) -> Int {
  claim result >= 0
  claim result * result * @target.faintness <= 100 * @light
  claim (result + 1) * (result + 1) * @target.faintness > 100 * @light

  clarity_tenths(@light, @target.faintness)
}

// The same without rounding, for drawing. `coming` is light that hasn't been stacked yet.
pub fn Picture.clarity(self, coming: F64 = 0.0) -> F64 {
  // What's drawn is the figure that's shown, to within its last digit.
  claim if coming == 0.0 {
    F64(@clarity_tenths()) - 0.001 <= 10.0 * result <= F64(@clarity_tenths()) + 1.001
  }

  // Light that's coming is drawn as it will be once it's stacked.
  claim if 0.0 <= coming <= 1e15 {
    (result * result * F64(@target.faintness)).is_near(
      F64(@light) + coming,
      1e-9 * (F64(@light) + coming + 1.0),
    )
  }

  ((F64(@light) + coming) / F64(@target.faintness)).sqrt()
}

pub fn Picture.sigma_tenths(self, feature: Feature) -> Int {
  // It reads 5.0 just when the picture's own figure reaches the feature's clarity.
  claim (result >= 50) == (@clarity_tenths() >= 10 * feature.clarity)

  @target.sigma_tenths(feature, @light)
}

pub fn Picture.is_confirmed(self, feature: Feature) -> Bool {
  // It's confirmed just when the figure that the player is shown reaches 5.0 sigma.
  claim result == (@sigma_tenths(feature) >= 50)

  @light >= @target.light_for(feature.clarity)
}

pub fn Picture.confirmed_count(self) -> Size { @target.features.count(it => @is_confirmed(it)) }

pub fn Picture.is_complete(self) -> Bool { @target.features.all(it => @is_confirmed(it)) }

pub fn Picture.is_identified(self) -> Bool {
  claim result == (@target.is_famous or @sigma_tenths(:body) >= 50)

  @target.is_famous or @is_confirmed(:body)
}

// Whether the player has been told that this feature may be there.
pub fn Picture.is_suspected(self, feature: Feature) -> Bool {
  claim result
    == (@target.is_famous or (@sigma_tenths(:body) >= 50 and @sigma_tenths(feature) >= 20))

  // Nothing is paid for and left off the list.
  claim result or not @is_confirmed(feature)

  @target.is_famous or (@is_identified() and @sigma_tenths(feature) >= 10 * hint_confidence)
}

// Whether its bounty is on show. A smudge's main body is, from the start.
pub fn Picture.is_listed(self, feature: Feature) -> Bool {
  claim result
    == (feature == :body
      or @target.is_famous
      or (@sigma_tenths(:body) >= 50 and @sigma_tenths(feature) >= 20))

  feature == :body or @is_suspected(feature)
}

pub fn Picture.title(self) -> Text {
  if @is_identified() { @target.name } else { "Smudge {@target.number}" }
}

pub fn Picture.is_sold(self, edition: Edition) -> Bool {
  @printed_light >= @target.light_for(edition.clarity)
}

pub fn Picture.is_for_sale(self, edition: Edition) -> Bool {
  // Once the figure that's shown reaches its clarity, an edition is for sale or sold, and not both.
  claim (result or @is_sold(edition)) == (@clarity_tenths() >= 10 * edition.clarity)
  claim not (result and @is_sold(edition))

  @light >= @target.light_for(edition.clarity) and not @is_sold(edition)
}

// What the prints that are ready would fetch.
pub fn Picture.offer(self) -> Int {
  Edition.all.sum(edition => if @is_for_sale(edition) { @target.price(edition) } else { 0 })
}

// All that this picture has paid, which is one bounty for each confirmed feature, and one price for
// each edition that's been sold.
pub fn Picture.earnings(self) -> Int { @bounties() + @print_sales() }

pub fn Picture.bounties(self) -> Int {
  @target.features.sum(it => if @is_confirmed(it) { @target.bounty(it) } else { 0 })
}

pub fn Picture.print_sales(self) -> Int {
  Edition.all.sum(edition => if @is_sold(edition) { @target.price(edition) } else { 0 })
}

// Stacks a slot's exposure, and returns the features that it has just confirmed.
pub fn Picture.expose(edit self, gained: Size) -> List<Feature> {
  claim @light == old @light + gained and @minutes == old @minutes + slot_minutes
  claim identical(@target, old @target) and @printed_light == old @printed_light
  claim result
    == @target.features.filter(it => @is_confirmed(it) and not (old self).is_confirmed(it))
  claim every feature in @target.features {
    result.count(it => it == feature)
      == if @is_confirmed(feature) and not (old self).is_confirmed(feature) { 1 } else { 0 }
  }

  claim @print_sales() == (old self).print_sales()
  claim @earnings() == (old self).earnings() + result.sum(it => @target.bounty(it))

  // A feature is listed once, since each is fainter than the last.
  prove every feature in @target.features { @target.features.count(it => it == feature) == 1 }
  before = copy self
  @light += gained
  @minutes += slot_minutes
  @target.features.filter(it => @is_confirmed(it) and not before.is_confirmed(it))
}

// Sells every edition that's ready, and returns what they fetched.
pub fn Picture.sell_prints(edit self) -> Int {
  claim result == (old self).offer() and @offer() == 0
  claim @earnings() == (old self).earnings() + result
  claim identical(@target, old @target) and @light == old @light and @minutes == old @minutes
  claim every edition: Edition {
    @is_sold(edition) == ((old self).is_sold(edition) or (old self).is_for_sale(edition))
  }

  fetched = @offer()
  @printed_light = @light
  fetched
}
