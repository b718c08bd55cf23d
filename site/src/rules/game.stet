// The whole observatory: tonight's bookings, the pictures, the gear and the money. Only this file
// can change one, so the claims on the type hold whatever the page does.
import json { Json }
import random
import ./calendar { Night, slot_minutes }
import ./catalog
import ./gear { Gear, Model, Part }
import ./light
import ./picture { Picture }
import ./supernova { Exposure, Prize, Supernova, nights_apart }
import ./target { Feature }

const first_night = Night { day: 250 }

// This is about twice what the best gear can collect. It's here to refuse a damaged save.
const most_light_in_minute = 670_000

// A target is known by its position among the pictures, which never changes.
pub type TargetId = Size

// A supernova is known by its number, which is its position among them.
pub type Event = confirmed(Feature) | sold_prints | supernova(number: Size, prize: Prize)
pub data Entry { night_number: Int, id: TargetId, event: Event, pay: Int }
pub Event is Json
pub Entry is Json

pub type Game {
  pub readonly seed: u32,
  pub readonly night_number: Size = 1,
  pub readonly night: Night,
  // Who has each of tonight's slots, from dusk to dawn.
  pub readonly bookings: List<TargetId?>,
  pub readonly slots_passed: Size = 0,
  pub readonly pictures: List<Picture>,
  pub readonly gear: Gear = Gear {},
  pub readonly cash: Int = 0,
  spent: Int = 0,
  pub readonly logbook: List<Entry> = [],
  // Every one so far, oldest first.
  pub readonly supernovae: List<Supernova> = [],
}
  // Booked minutes never exceed the night.
  claim @bookings.size == @night.slot_count() and @slots_passed <= @bookings.size
  claim @booked_minutes() <= @night.dark_minutes()
  // The date is one that so many clear nights could have come to.
  claim 5 * (@night_number - 1) <= @night.day - first_night.day <= 12 * (@night_number - 1)
  // The pictures hold no more hours than the nights so far could have, nor more light than that.
  claim @pictures.sum(picture => picture.minutes)
    <= 12 * 60 * (@night_number - 1) + 30 * @slots_passed
  claim every picture in @pictures { picture.light <= picture.minutes * most_light_in_minute }
  // Every dollar came from one bounty for a confirmed feature, one sale of an edition, or one of a
  // supernova's prizes.
  claim @cash >= 0
    and @cash + @spent
      == @pictures.sum(picture => picture.earnings()) + @supernovae.sum(star => star.earnings())
  // The logbook adds up to every dollar that's been saved or spent.
  claim @logbook.sum(entry => entry.pay) == @cash + @spent
  // What's been spent is the price of the gear, with no model skipped or paid for twice.
  claim @spent == @gear.cost()
  // No id is out of range.
  claim not @pictures.is_empty()
  claim every booking in @bookings { (booking else 0) < @pictures.size }
  claim every entry in @logbook { entry.id < @pictures.size }
  // The logbook has one line for each confirmed feature, at its bounty, and none for any other.
  claim every entry in @logbook { is_earned(entry, @pictures[entry.id], @supernovae) }
  // allow(slow-guard): the logbook never ends, but it's read just once for each of a sky's features.
  claim every id, picture in @pictures {
    every feature in picture.target.features {
      times_paid(@logbook, id, feature) == if picture.is_confirmed(feature) { 1 } else { 0 }
    }
  }
  // Its sales of each picture add up to one price for each edition that's been sold.
  // allow(slow-guard): it's read just once for each of a sky's 18 pictures.
  claim every id, picture in @pictures { sales_logged(@logbook, id) == picture.print_sales() }
  // It has one line for each prize that a supernova has won, and none for any other. Supernovae
  // never stop, so the time to check this grows with the square of the nights.
  // allow(slow-guard): a save from night 10,000 still opens in about half a second.
  claim every number, star in @supernovae {
    every prize in Prize.all {
      times_won(@logbook, number, prize) == if star.has_won(prize) { 1 } else { 0 }
    }
  }
  // It runs in order of the nights that have been, and no line is ever changed or taken out.
  claim @night_number >= 1
  claim every entry in @logbook { 1 <= entry.night_number <= @night_number }
  claim every at in 1..@logbook.size { @logbook[at - 1].night_number <= @logbook[at].night_number }
  claim every method { is_continued((old self).logbook, @logbook, @night_number) }
  // Each supernova began on a night that was due one, and only the last can still be shining.
  claim every star in @supernovae {
    star.host < @pictures.size
      and star.rarity == @pictures[star.host].target.rarity
      and star.first_night % 4 == 0
      and 4 <= star.first_night <= @night_number
  }
  claim every at in 0..@supernovae.size - 1 {
    @supernovae[at].first_night < @supernovae[at + 1].first_night
      and @supernovae[at].first_night + 4 <= @night_number
  }
  // It holds no more than the nights that have come could give.
  claim every star in @supernovae {
    every age, exposure in star.exposures {
      exposure.light <= exposure.minutes * most_light_in_minute
        and exposure.minutes
          <= if star.first_night + age < @night_number {
            12 * 60
          } else if star.first_night + age == @night_number {
            30 * @slots_passed
          } else {
            0
          }
    }
  }
  // A supernova counts just what its host collects while it shines, and its goal never changes.
  claim every method { counts_fairly(old self, self) }
  claim every method except [begin_next_night] { @supernovae.size == old @supernovae.size }
  // Nothing, whether an upgrade or anything else, takes an exposure away.
  claim every method { keeps_exposures((old self).pictures, @pictures) }
  // Light comes only from a slot going by, and no slot comes round again.
  claim every method except [pass_slot] { keeps_exposures(@pictures, (old self).pictures) }
  claim every method {
    @night.day > old @night.day or (@night == old @night and @slots_passed >= old @slots_passed)
  }
  // No move books a target that's down or off the chart, or rewrites an hour that's gone.
  claim every method { @books_fairly_since(old self) }
  // The weather is never rolled again.
  claim every method { @seed == old @seed }
  // Only a purchase takes money away, or changes the gear.
  claim every method except [buy] { @spent == old @spent and @cash >= old @cash }
  claim every method except [buy] { @gear == old @gear }

pub Game is Json

spec fn keeps_exposures(before: [Picture], after: [Picture]) -> Bool {
  after.size == before.size and every id in 0..before.size {
    identical(after[id].target, before[id].target)
      and after[id].light >= before[id].light
      and after[id].minutes >= before[id].minutes
  }
}

// On each of its nights, a supernova gains what its host does, if that's the night that's going on.
// A new one has nothing.
spec fn counts_fairly(before: Game, after: Game) -> Bool {
  after.supernovae.size >= before.supernovae.size and every number, star in after.supernovae {
    if number < before.supernovae.size {
      was = before.supernovae[number]
      (host, host_was) = (after.pictures[star.host], before.pictures[star.host])
      star.has_gained(
        was,
        before.night_number,
        host.light - host_was.light,
        host.minutes - host_was.minutes,
      )
    } else {
      star.first_night == after.night_number and every it in star.exposures { it == Exposure {} }
    }
  }
}

spec fn Game.books_fairly_since(self, before: Game) -> Bool {
  every slot, booking in @bookings {
    is_kept = @night == before.night and before.bookings.get(slot) == some(booking)
    is_gone = @night == before.night and slot < before.slots_passed
    is_kept or (not is_gone and if booking is some(id) { @is_charted(id) and @is_up_in(id, slot) })
  }
}

spec fn is_earned(entry: Entry, picture: Picture, supernovae: [Supernova]) -> Bool {
  match entry.event {
    :confirmed(feature) =>
      picture.target.features.has(feature) and entry.pay == picture.target.bounty(feature)
    :sold_prints => entry.pay > 0
    :supernova(number, prize) => number < supernovae.size
      and entry.id == supernovae[number].host
      and entry.pay == supernovae[number].bounty(prize)
      and 0 <= entry.night_number - supernovae[number].first_night < 3
  }
}

spec fn times_paid(logbook: [Entry], id: Int, feature: Feature) -> Int {
  logbook.count(entry => entry.id == id and entry.event == :confirmed(feature))
}

spec fn times_won(logbook: [Entry], number: Size, prize: Prize) -> Int {
  logbook.count(entry => entry.event == :supernova(number, prize))
}

spec fn sales_logged(logbook: [Entry], id: Int) -> Int {
  logbook.sum(entry => if entry.id == id and entry.event == :sold_prints { entry.pay } else { 0 })
}

spec fn is_continued(before: [Entry], after: [Entry], tonight: Int) -> Bool {
  after.size >= before.size
    and after[..before.size] == before
    and every at in before.size..after.size { after[at].night_number == tonight }
}

pub fn Game.new(seed: u32) -> Game {
  // Every target begins as static.
  claim result.pictures.all(picture => picture.light == 0 and picture.minutes == 0)
  claim result.cash == 0 and result.gear == Gear {} and result.logbook.is_empty()
  claim result.night_number == 1 and result.is_fresh_night() and result.supernovae.is_empty()

  pictures = catalog.targets(seed).map(target => Picture(target))
  if pictures.is_empty() { panic("the catalog has no targets") }
  Game { seed, night: first_night, bookings: List.filled(first_night.slot_count(), none), pictures }
}

spec fn Game.is_fresh_night(self) -> Bool {
  @slots_passed == 0 and every booking in @bookings { booking is none }
}

// Of the whole night, for every target, whether or not they've gone by.
pub fn Game.booked_minutes(self) -> Int {
  // With the half hours that are free, it makes up the whole night.
  claim result + 30 * @bookings.count(it => it is none) == 30 * @bookings.size

  @bookings.count(it => it is not none) * slot_minutes
}

pub fn Game.is_dawn(self) -> Bool {
  claim result == (@night.start_of(@slots_passed) >= @night.dawn())

  @slots_passed == @bookings.size
}

pub fn Game.discovery_count(self) -> Int { @pictures.sum(picture => picture.confirmed_count()) }

pub fn Game.feature_count(self) -> Int { @pictures.sum(picture => picture.target.features.size) }

// The night on which the last feature was confirmed, once they all have been.
pub fn Game.finishing_night(self) -> Int? {
  claim if result is not none {
    every picture in @pictures {
      every feature in picture.target.features { picture.is_confirmed(feature) }
    }
  }

  if not @pictures.all(picture => picture.is_complete()) { return none }
  @logbook.last_where(entry => entry.event is :confirmed(_))?.night_number
}

pub fn Game.is_charted(self, id: TargetId) -> Bool {
  spec found =
    @pictures.sum(picture => picture.target.features.count(it => picture.is_confirmed(it)))
  claim result == (id < @pictures.size and found >= @pictures[id].target.unlocked_by)

  id < @pictures.size and @pictures[id].target.unlocked_by <= @discovery_count()
}

// The light that a target would get from one of tonight's slots.
pub fn Game.forecast(self, id: TargetId, slot: Int) -> Size {
  claim (result > 0) == @pictures[id].target.place.is_up_throughout(@night, slot)

  // The light that it has already plays no part, so four times the light takes four times as long.
  spec seen = @pictures[id].target
  claim result == light.in_slot(seen.place, seen.kind.glow, @gear, @night, slot)

  target = @pictures[id].target
  light.in_slot(target.place, target.kind.glow, @gear, @night, slot)
}

pub fn Game.can_book(self, id: TargetId, slot: Int) -> Bool {
  // It's a half hour between now and dawn, in which a charted target is up for every minute.
  claim result
    == (@slots_passed <= slot < @night.slot_count() and @is_charted(id) and @is_up_in(id, slot))

  @slots_passed <= slot < @bookings.size
    and @is_charted(id)
    and @pictures[id].target.place.is_up_throughout(@night, slot)
}

// Gives a slot to a target, in place of any other that had it.
pub fn Game.book(edit self, id: TargetId, slot: Int) {
  claim if (old self).can_book(id, slot) {
    @bookings[slot] == id
  } else {
    identical(self, old self)
  }

  claim every other in 0..@bookings.size {
    other == slot or @bookings[other] == old @bookings[other]
  }

  claim identical(self, Game { ..old self, bookings: @bookings })

  if @can_book(id, slot) { @bookings[slot] = id }
}

// Frees a slot, unless it has gone by.
pub fn Game.release(edit self, slot: Int) {
  claim every at in 0..@bookings.size {
    @bookings[at] == if at == slot and at >= @slots_passed { none } else { old @bookings[at] }
  }

  claim identical(self, Game { ..old self, bookings: @bookings })

  if @slots_passed <= slot < @bookings.size { @bookings[slot] = none }
}

// Lets the next half hour go by, with the telescope on whatever is booked.
pub fn Game.pass_slot(edit self) {
  // Only the target that's booked gets any light, and only if it's up for every minute.
  claim every id in 0..@pictures.size {
    identical(@pictures[id], (old self).pictures[id]) or (old self).is_next_on(id)
  }

  claim every id in 0..@pictures.size {
    if @pictures[id].light != (old self).pictures[id].light {
      (old self).is_up_in(id, old @slots_passed)
    }
  }

  // It gets just what the forecast said, and half an hour.
  claim every id in 0..@pictures.size {
    if (old self).is_next_on(id) {
      @pictures[id].light
          == (old self).pictures[id].light + (old self).forecast(id, old @slots_passed)
        and @pictures[id].minutes == (old self).pictures[id].minutes + 30
    }
  }

  // Nothing leaves the chart.
  claim @discovery_count() >= (old self).discovery_count()

  // A slot is used once.
  claim @slots_passed == min(old @slots_passed + 1, @bookings.size) and @night == old @night
  claim @night_number == old @night_number and @bookings == old @bookings

  // It pays for what it confirms, and sells nothing.
  claim every id in 0..@pictures.size {
    @pictures[id].print_sales() == (old self).pictures[id].print_sales()
  }

  if @is_dawn() { return }
  slot = @slots_passed
  if @bookings[slot] is some(id) {
    gained = @forecast(id, slot)
    is_host = @is_host(id)
    found = expose_picture(edit @pictures[id], id, @night_number, gained)
    @cash += found.sum(entry => entry.pay)
    @logbook += found
    if is_host {
      number = @supernovae.size - 1
      won = expose_supernova(edit @supernovae[number], number, @night_number, gained)
      @cash += won.sum(entry => entry.pay)
      @logbook += won
    }
  }

  @slots_passed = slot + 1
}

// Stacks a slot's exposure on a picture, and returns a logbook line for each feature that it
// confirms.
fn expose_picture(
  edit picture: Picture,
  id: TargetId,
  night_number: Int,
  gained: Size,
) -> List<Entry> {
  spec was = old picture
  claim picture.light == was.light + gained and picture.minutes == was.minutes + 30
  claim identical(picture.target, was.target) and picture.print_sales() == was.print_sales()
  claim picture.confirmed_count() >= was.confirmed_count()
  claim picture.earnings() == was.earnings() + result.sum(entry => entry.pay)
  claim result.sum(entry => entry.pay) >= 0
  claim every feature in picture.target.features {
    is_new = picture.is_confirmed(feature) and not was.is_confirmed(feature)
    times_paid(result, id, feature) == if is_new { 1 } else { 0 }
  }

  claim every other: Int {
    sales_logged(result, other) == 0
      and every feature: Feature { other == id or times_paid(result, other, feature) == 0 }
  }

  claim every number: Size {
    every prize: Prize { times_won(result, number, prize) == 0 }
  }

  claim every entry in result {
    entry.id == id
      and entry.night_number == night_number
      and any feature in picture.target.features {
        entry.event == :confirmed(feature) and entry.pay == picture.target.bounty(feature)
      }
  }

  confirmed = picture.expose(gained)
  confirmed.map(feature => {
    Entry { night_number, id, event: :confirmed(feature), pay: picture.target.bounty(feature) }
  })
}

// Counts a slot's exposure for a supernova, and returns a logbook line for each prize that it wins.
fn expose_supernova(
  edit star: Supernova,
  number: Size,
  night_number: Int,
  gained: Size,
) -> List<Entry> {
  require star.shines_on(night_number)

  claim star.has_gained(old star, night_number, gained, 30)
  claim star.earnings() == (old star).earnings() + result.sum(entry => entry.pay)
  claim result.sum(entry => entry.pay) >= 0
  claim every prize: Prize { star.has_won(prize) or not (old star).has_won(prize) }
  claim every other: Size {
    every prize: Prize {
      is_new = other == number and star.has_won(prize) and not (old star).has_won(prize)
      times_won(result, other, prize) == if is_new { 1 } else { 0 }
    }
  }

  claim every id: Int {
    sales_logged(result, id) == 0
      and every feature: Feature { times_paid(result, id, feature) == 0 }
  }

  claim every entry in result {
    entry.id == star.host and entry.night_number == night_number and any prize: Prize {
      entry.event == :supernova(number, prize) and entry.pay == star.bounty(prize)
    }
  }

  prizes = star.expose(night_number, gained)
  prizes.map(prize => {
    Entry { night_number, id: star.host, event: :supernova(number, prize), pay: star.bounty(prize) }
  })
}

spec fn Game.is_next_on(self, id: Int) -> Bool {
  @slots_passed < @bookings.size and @bookings[@slots_passed] == id
}

spec fn Game.is_up_in(self, id: Int, slot: Int) -> Bool {
  start = @night.start_of(slot)
  every minute in start..=start + 30 { @pictures[id].target.place.is_above_horizon(@night, minute) }
}

pub fn Game.sell_prints(edit self, id: TargetId) {
  claim @cash == old @cash + (old self).pictures[id].offer() and @pictures[id].offer() == 0
  claim every other in 0..@pictures.size {
    other == id or identical(@pictures[other], (old self).pictures[other])
  }

  claim identical(self, Game { ..old self, pictures: @pictures, cash: @cash, logbook: @logbook })

  pay = @pictures[id].sell_prints()
  @cash += pay
  if pay > 0 {
    @logbook.push(Entry { night_number: @night_number, id, event: :sold_prints, pay })
  }
}

pub fn Game.can_buy(self, model: Model) -> Bool {
  // It's the very next model of its part, and the last dollar may go on it.
  spec is_next = any fitted in [@gear.mirror, @gear.camera, @gear.site] {
    fitted.part == model.part and fitted.rank + 1 == model.rank
  }

  claim result == (is_next and model.price <= @cash)

  @gear.is_next(model) and model.price <= @cash
}

pub fn Game.buy(edit self, model: Model) {
  claim if (old self).can_buy(model) {
    @cash == old @cash - model.price and @gear.fitted(model.part) == model
  } else {
    identical(self, old self)
  }

  // The other two parts stay as they were, and so do the pictures and all else but the money.
  claim every part: Part {
    part == model.part or @gear.fitted(part) == (old self).gear.fitted(part)
  }

  claim identical(self, Game { ..old self, gear: @gear, cash: @cash, spent: @spent })

  // What's bought gives more light to every target, in every half hour that it's up.
  claim every id in 0..@pictures.size {
    every slot in 0..@bookings.size {
      if (old self).can_buy(model) and (old self).forecast(id, slot) > 0 {
        @forecast(id, slot) > (old self).forecast(id, slot)
      }
    }
  } by {
    spec target = @pictures[id].target
    light.upgrades_add_light(old @gear, model, target.place, target.kind.glow, @night, slot)
  }

  if not @can_buy(model) { return }
  @gear = @gear.upgraded(model)
  @cash -= model.price
  @spent += model.price
}

// The weather is settled by the seed, so the forecast of clear nights is never wrong.
pub fn Game.clear_night_after(self, night: Night) -> Night {
  claim 5 <= result.day - night.day <= 12

  var weather = random.stream(@seed, night.day)
  Night { day: night.day + 5 + weather.below(8) }
}

// Nothing that a player does changes it, however many nights ahead it's read.
pub proof fn weather_is_settled(now: Game, later: Game, night: Night) {
  require now.seed == later.seed

  claim now.clear_night_after(night) == later.clear_night_after(night)
}

pub fn Game.begin_next_night(edit self) {
  // It's the night that was forecast, and it begins at dusk with nothing booked.
  claim @night == (old self).clear_night_after(old @night)
    and @night_number == old @night_number + 1
  claim @is_fresh_night()
  claim identical(@pictures, old @pictures) and @cash == old @cash and @logbook == old @logbook

  // There's a new supernova just if it's a fourth night, and some target can host one.
  spec count = (old self).supernovae.size
  claim @supernovae.size == count + if @is_due_supernova() { 1 } else { 0 }
  claim identical(@supernovae[..count], old @supernovae[..])

  // It's in the right host, and its goal is set by tonight's gear.
  claim if @supernovae.get(count) is some(star) {
    @is_fittest_host(star.host, @pictures.size, old @supernovae)
      and star.goal == supernova.goal_for(@pictures[star.host].target, @gear, @three_nights())
  }

  @night = @clear_night_after(@night)
  @night_number += 1
  @bookings = List.filled(@night.slot_count(), none)
  @slots_passed = 0
  if @night_number % nights_apart == 0 and @next_host() is some(host) {
    @supernovae.push(Supernova(host, @pictures[host].target, @gear, @night_number, @three_nights()))
  }
}

spec fn Game.is_due_supernova(self) -> Bool {
  @night_number % 4 == 0 and any id in 0..@pictures.size { @can_host(id) }
}

// Tonight, and the next two clear nights.
pub fn Game.three_nights(self) -> [Night; 3] {
  second = @clear_night_after(@night)
  [@night, second, @clear_night_after(second)]
}

// Only a forged save could have identified a target that's off the chart, and so can't be booked.
fn Game.can_host(self, id: TargetId) -> Bool {
  @is_charted(id) and supernova.can_host(@pictures[id], @three_nights())
}

fn Game.times_hosted(self, id: TargetId) -> Int { @supernovae.count(star => star.host == id) }

// Of the first few targets that can host one, it has hosted fewest, and then comes first.
spec fn Game.is_fittest_host(self, host: TargetId, count: Int, earlier: [Supernova]) -> Bool {
  @can_host(host) and every id in 0..count {
    if @can_host(id) {
      (earlier.count(it => it.host == host), host) <= (earlier.count(it => it.host == id), id)
    }
  }
}

fn Game.next_host(self) -> TargetId? {
  claim (result is none) == every id in 0..@pictures.size { not @can_host(id) }
  claim if result is some(host) { @is_fittest_host(host, @pictures.size, @supernovae) }

  var best: TargetId? = none
  for id in 0..@pictures.size {
    invariant (best is none) == every other in 0..id { not @can_host(other) }
    invariant if best is some(host) { host < id and @is_fittest_host(host, id, @supernovae) }

    if best is some(host) and @times_hosted(host) <= @times_hosted(id) { continue }
    if @can_host(id) { best = id }
  }

  best
}

// The supernova that's shining tonight.
pub fn Game.shining(self) -> read Supernova? {
  claim (result is none) == every star in @supernovae { not star.shines_on(@night_number) }

  star = try @supernovae.last()
  if star.shines_on(@night_number) { star } else { none }
}

// The same, if this target is its host.
pub fn Game.shining_in(self, id: TargetId) -> read Supernova? {
  star = try @shining()
  if star.host == id { star } else { none }
}

pub fn Game.is_host(self, id: TargetId) -> Bool { @shining_in(id) is not none }

// The one supernova that a target's picture shows.
pub fn Game.pictured_supernova(self, id: TargetId) -> read Supernova? {
  // It's the one that's shining, or else the latest catch.
  claim if @is_host(id) {
    result == @shining()
  } else {
    result == @supernovae.last_where(star => star.host == id and star.is_caught())
  }

  @supernovae.last_where(star => {
    star.host == id and (star.shines_on(@night_number) or star.is_caught())
  })
}
