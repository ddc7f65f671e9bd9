// All that's known about the house, once its files have been read.
import ./advice { Advice }
import ./calendar { Dates }
import ./clock { Zone }
import ./cost { Bill, Price }
import ./estimate { Hours }
import ./harshest
import ./model { Exposure, Percent }
import ./readings { Spot }
import ./rules
import ./search { Goal }
import ./units { Degrees, Setting, Units, heating_off }
import ./weather { Observation, Weather }
import ./words { one_place }

part proofs/house

pub type House {
  pub readonly units: Units,
  pub readonly zone: Zone,
  pub readonly weather: Weather,
  pub readonly spots: List<Spot>,
  pub readonly goal: Goal,
  pub readonly given_price: Price?,
  harshest: Hours,
}
  // So a setting is safe in the harshest hours just if it's safe in all the weather.
  claim harshest.stands_for(@harshest, @weather.observed(), @goal.limit)

pub fn House.new(
  units: Units,
  zone: Zone,
  take weather: Weather,
  take spots: List<Spot>,
  goal: Goal,
  given_price: Price?,
) -> House {
  House {
    units,
    zone,
    harshest: harshest.hours(weather, goal.limit),
    weather,
    spots,
    goal,
    given_price,
  }
}

// The same house, with just the weather on these dates.
pub fn House.on(self, dates: Dates) -> House {
  claim identical(result.weather, @weather.on(dates))
    and identical(result.spots, @spots)
    and identical(result.goal, @goal)

  // Less weather never needs more heat.
  claim if @advise().setting is some(overall) {
    result.advise().setting is some(setting) and setting <= overall
  }

  picked = @weather.on(dates)
  proof if @advise().setting is some(overall) { safe_on_any_dates(self, picked, dates, overall) }
  House(@units, @zone, picked, @spots, @goal, @given_price)
}

pub fn House.exposures(self) -> List<Exposure> {
  claim identical(result, @spots.map(spot => spot.fit.exposure))

  @spots.map(spot => spot.fit.exposure)
}

// The setting is the lowest that keeps these spots safe in all the weather. Unless no heat is
// needed, a spot is blamed. It's the first that's too cold and ties for coldest, one degree lower,
// or at the highest setting if none is safe.
pub spec fn House.is_right(self, advised: Advice, spots: [Exposure]) -> Bool {
  rules.is_lowest_safe(advised.setting, @weather, spots, @goal)
    and if advised.blame is some(blame) {
      blame.too_low == (advised.setting else @goal.highest + 1) - 1
        and rules.is_worst(blame.spot, @weather, spots, blame.too_low, @goal.limit)
        and not rules.stays_safe(@weather, spots[blame.spot], blame.too_low, @goal.limit)
    } else {
      advised.setting == heating_off
    }
}

pub fn House.advise(self) -> Advice {
  claim @is_right(result, @exposures())

  spots = @exposures()
  advised = advice.advise(@harshest, spots, @goal)
  proof advice_carries_over(self, advised, spots)
  advised
}

// The spots, with one insulated and the others as they are.
pub spec fn House.insulated(self, spot: Size, cut: Percent) -> [Exposure] {
  require spot < @spots.size

  @spots.map(each => each.fit.exposure).with_item_at(spot, @spots[spot].fit.exposure.insulated(cut))
}

// Returns what the advice would be if this one spot were insulated.
pub fn House.after_insulating(self, spot: Size, cut: Percent) -> Advice {
  require spot < @spots.size

  claim @is_right(result, @insulated(spot, cut))

  // Insulating never raises the setting, or takes a safe one away.
  claim if @advise().setting is some(today) { result.setting is some(after) and after <= today }

  advised = advice.after_insulating(@harshest, @exposures(), @goal, spot, cut)
  proof advice_carries_over(self, advised, @insulated(spot, cut))
  advised
}

// Returns the lowest setting that would do if this were the only spot.
pub fn House.needs(self, spot: Exposure) -> Setting? {
  claim rules.is_lowest_safe(result, @weather, [spot], @goal)

  setting = search.lowest_safe_setting(@harshest, [spot], @goal)
  proof setting_carries_over(self, setting, [spot])
  setting
}

pub fn House.price(self) -> Price { @given_price else assumed_price(@units) }

// About $1,750 a year for a house that's lived in, in a cold climate.
table assumed_price(units: Units) -> Price {
  :us     => 0.25
  :metric => 0.45
}

pub fn House.bill(self, setting: Setting) -> Bill { cost.bill(@weather, setting, @price()) }

pub fn House.dial(self, setting: Setting) -> Text {
  if setting == heating_off { "no heat" } else { "{setting} {@units.degree}" }
}

// Words the answer of a search, which is none if no setting is safe.
pub fn House.dial_or_over(self, answer: Setting?) -> Text {
  if answer is some(setting) { @dial(setting) } else { "over {@dial(@goal.highest)}" }
}

pub fn House.degrees(self, value: F32) -> Text { "{one_place(F64(value))} {@units.degree}" }
