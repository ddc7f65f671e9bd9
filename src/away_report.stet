// Puts a trip's schedule into words, as the section that `--away` adds to the report.
import unicode
import ./advice { Blame }
import ./house { House }
import ./model { Percent }
import ./schedule { Leg, Schedule }
import ./trip_cost
import ./warnings
import ./words { counted, dollars }

// `worst` is the main report's worst spot.
pub fn section(house: House, planned: Schedule, worst: Blame?, cut: Percent) -> Text {
  "Away {planned.trip.in_words()}\n"
    + leg_table(house, planned.legs)
    + planned.legs.map(leg => warnings.about(house, :leg(leg))).join("")
    + trip_costs(house, planned, worst, cut)
}

fn leg_table(house: House, legs: [Leg]) -> Text {
  var rows: List<List<Text>> = [["Dates", "Setting", "Worst spot", "Hours", "Missing"]]
  for leg in legs {
    rows.push([
      leg.dates.in_words(),
      house.dial_or_over(leg.advice.setting),
      if leg.advice.blame is some(blame) { house.spots[blame.spot].name } else { "-" },
      leg.coverage.hours.with_commas(),
      leg.coverage.missing.with_commas(),
    ])
  }

  unicode.format_table(rows, [:left, :right, :left, :right, :right])
}

fn trip_costs(house: House, planned: Schedule, worst: Blame?, cut: Percent) -> Text {
  settings = planned.settings() else return ""
  trips = trip_cost.full_trips(house.weather, planned.trip)
    else return "No trip has enough weather for an average cost.\n"

  bill = trips.bill(house, settings)
  var text = "Over {counted(trips.years.size, "full trip")} this averages {dollars(bill.average)}, "
  text.add("and reaches {dollars(bill.dearest.cost)} ")
  text.add("in the trip from {planned.trip.first_date(bill.dearest.year)}.\n")

  if settings.max() is some(highest) and settings.min() != highest {
    held = trips.bill(house, List.filled(settings.size, highest))
    text.add("Holding {house.dial(highest)} throughout would average {dollars(held.average)}.\n")
  }

  if worst is some(blame) {
    insulated = trips.bill(house, planned.after_insulating(house, blame.spot, cut))
    text.add("With {house.spots[blame.spot].name} insulated, ")
    text.add("the schedule would average {dollars(insulated.average)}.\n")
  }

  text
}
