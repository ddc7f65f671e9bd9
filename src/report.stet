// Puts the advice into words. Each section is a paragraph or a table that ends with a newline.
import parallel
import unicode
import ./advice { Advice, Blame }
import ./cost { Bill }
import ./house { House }
import ./lows { Lowest, Trial }
import ./model { Percent }
import ./rules
import ./units { Setting, heating_off }
import ./warnings
import ./words { counted, dollars, in_full, one_place, percent }

pub fn report(house: House, advised: Advice, cut: Percent) -> Text {
  proved require house.is_right(advised, house.exposures())

  (first, rest) = parallel.both_complete(
    () => pipes(house, advised),
    () => costs(house, advised, cut) + [coverage(house)],
  )

  (first + rest).join("\n")
}

// The sections on the setting, and on how cold each spot gets.
fn pipes(house: House, advised: Advice) -> List<Text> {
  proved require house.is_right(advised, house.exposures())

  shown = advised.setting_shown(house.goal)
  var trials = house.exposures().map(exposure => Trial { exposure, setting: shown })
  if advised.blame is some(blame) {
    trials.push(Trial { ..trials[blame.spot], setting: blame.too_low })
  }

  found = lows.find(house.weather, trials)
  spot_count = house.spots.size

  // The search saw only the harshest hours, and these lows are from all of them.
  is_safe = found[..spot_count].all(low => model.is_above(low.temperature, house.goal.limit))
  if is_safe != (advised.setting is not none) { panic("the harshest hours stand for them all") }

  var sections: List<Text> = [
    recommendation(house, advised.setting)
      + warnings.about(house, :recommendation(advised.setting)),
  ]
  if advised.blame is some(blame) { sections.push(culprit(house, blame, found[spot_count])) }
  sections.push(spot_table(house, shown, found[..spot_count]))
  sections
}

fn recommendation(house: House, answer: Setting?) -> Text {
  // Only the lowest safe setting can be recommended.
  proved require rules.is_lowest_safe(answer, house.weather, house.exposures(), house.goal)

  limit = "{in_full(F64(house.goal.limit))} {house.units.degree}"
  promise = "every pipe above {limit} in the {counted(house.weather.size(), "hour")} of weather"
  match answer {
    none => "No setting up to {house.dial(house.goal.highest)} is safe.\nNone keeps {promise}.\n"
    some(setting) if setting == heating_off =>
      "No heating is needed.\nThe outdoor air alone keeps {promise}.\n"
    some(setting) => "Set the thermostat to {house.dial(setting)}.\nThat keeps {promise}.\n"
  }
}

fn culprit(house: House, blame: Blame, low: Lowest) -> Text {
  // Only a spot that's too cold can be blamed, and the temperature that's quoted is its lowest.
  proved require rules.is_worst(
    blame.spot,
    house.weather,
    house.exposures(),
    blame.too_low,
    house.goal.limit,
  )
  proved require not rules.stays_safe(
    house.weather,
    house.exposures()[blame.spot],
    blame.too_low,
    house.goal.limit,
  )
  proved require low.trial
    == Trial { exposure: house.exposures()[blame.spot], setting: blame.too_low }
  proved require low.is_lowest_in(house.weather.blocks, 0, house.weather.blocks.size)

  spot = house.spots[blame.spot]
  hour = low.hour(house.weather)
  wind = if hour.wind is some(speed) {
    "a wind of {one_place(F64(speed))} {house.units.speed}"
  } else {
    "no record of the wind"
  }

  """
    The worst spot: {spot.name}
    At {house.dial(blame.too_low)} it falls to {house.degrees(low.temperature)} on {house.zone.format(hour.hour)},
    with {house.degrees(hour.outdoor)} outside and {wind}.

    """
}

fn spot_table(house: House, setting: Setting, spot_lows: [Lowest]) -> Text {
  per_wind = "Per 10 {house.units.speed}"
  coldest = "Coldest at {house.dial(setting)}"
  var rows: List<List<Text>> = [
    ["Spot", "Needs", coldest, "Indoor", "Outdoor", per_wind, "Readings", "Worst miss"],
  ]
  for at, spot in house.spots {
    exposure = spot.fit.exposure
    rows.push([
      spot.name,
      house.dial_or_over(house.needs(exposure)),
      house.degrees(spot_lows[at].temperature),
      percent(1.0 - F64(exposure.calm)),
      percent(F64(exposure.calm)),
      "+{percent(F64(exposure.per_wind) * 10.0)}",
      "{spot.readings.size}",
      house.degrees(F32(spot.fit.worst_miss)),
    ])
  }

  unicode.format_table(rows, [:left, :right, :right, :right, :right, :right, :right, :right])
    + "In still air a spot follows the indoor and outdoor temperatures in those shares.\n"
    + "Wind adds to the outdoor share.\n"
}

// Advice, and what its setting costs if it has one.
data Priced { advice: Advice, bill: Bill? } where (bill is none) == (advice.setting is none)

// The sections on what the heating costs, and what insulating the worst spot would save.
fn costs(house: House, advised: Advice, cut: Percent) -> List<Text> {
  proved require house.is_right(advised, house.exposures())

  blame = advised.blame else return []
  after = house.after_insulating(blame.spot, cut)
  (today, insulated) =
    parallel.both_complete(() => priced(house, advised), () => priced(house, after))

  var sections = List<Text>()
  if advised.setting is some(setting) and today.bill is some(bill) {
    sections.push(heating_cost(house, setting, bill))
  }

  sections.push(insulation(house, blame.spot, cut, today, insulated))
  sections
}

fn priced(house: House, advice: Advice) -> Priced {
  Priced { advice, bill: advice.setting.map(setting => house.bill(setting)) }
}

fn heating_cost(house: House, setting: Setting, bill: Bill) -> Text {
  var text = "Heating to {house.dial(setting)} costs {dollars(bill.total)} over all the weather.\n"
  if bill.average_winter() is some(average) and bill.winters.max_by(w => w.cost) is some(dearest) {
    text.add("Over {counted(bill.winters.size, "full winter")} it averages {dollars(average)}, ")
    text.add("and reaches {dollars(dearest.cost)} in {dearest.year}-{dearest.year + 1}.\n")
  }

  if house.given_price is none {
    text.add(
      "That assumes {dollars(F64(house.price()))} a degree-day. Give your own with --price.\n"
    )
  }

  text
}

// What insulating would do, and the setting that those words name, if any.
data Outcome { words: Text, offered: Setting? }

fn outcome(house: House, today: Priced, insulated: Priced) -> Outcome {
  after = insulated.advice.setting
    else return Outcome { words: "still leave no safe setting", offered: none }
  if today.advice.setting == after {
    return Outcome { words: "not allow a lower setting, or save anything", offered: none }
  }

  words = if today.bill is some(higher) and insulated.bill is some(lower) {
    "allow {house.dial(after)}, and save {saving(higher, lower)}"
  } else {
    "make {house.dial(after)} safe"
  }

  Outcome { words, offered: after }
}

fn insulation(house: House, worst: Size, cut: Percent, today: Priced, insulated: Priced) -> Text {
  // The setting that's promised is the right one for this spot and this cut.
  proved require worst < house.spots.size
  proved require house.is_right(insulated.advice, house.insulated(worst, cut))

  // A new setting is never offered in silence if another pipe's reading contradicts it.
  claim every other, spot in house.spots {
    if other != worst
        and insulated.advice.setting != today.advice.setting
        and warnings.is_contradicted(insulated.advice.setting, spot, house.goal.limit) {
      result.ends_with("set the thermostat higher.\n")
    }
  }

  effect = outcome(house, today, insulated)
  var text =
    "Insulating {house.spots[worst].name}, to cut its exposure by {cut}%,\nwould {effect.words}.\n"
  if insulated.advice.blame is some(next) and next.spot != worst {
    text.add("The worst spot would then be {house.spots[next.spot].name}.\n")
  }

  text + warnings.about(house, :after_insulating(worst, effect.offered))
}

fn saving(before: Bill, after: Bill) -> Text {
  overall = "{dollars(before.total - after.total)} over all the weather"
  if before.average_winter() is some(higher) and after.average_winter() is some(lower) {
    "{dollars(higher - lower)} in an average winter, or {overall}"
  } else {
    overall
  }
}

const gaps_to_list = 3

fn coverage(house: House) -> Text {
  (weather, zone) = (house.weather, house.zone)
  missing = weather.missing_hours()
  var text = "Weather: {zone.format(weather.span.first)} to {zone.format(weather.span.last)}\n"
  text.add("Missing hours: {missing.with_commas()} of {weather.span.size().with_commas()}")

  gaps = weather.gaps(gaps_to_list)
  if missing > 0 {
    text.add(", in {counted(gaps.count, "gap")}. They weren't checked. The longest:")
  }

  text.add("\n")
  for gap in gaps.longest {
    text.add("  {counted(gap.size(), "hour")} from {zone.format(gap.first)}\n")
  }

  windless = weather.windless_hours()
  if windless > 0 {
    text.add("Hours with no wind speed: {windless.with_commas()}. They were checked as calm.\n")
  }

  text
}
