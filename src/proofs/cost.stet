// Why an hour's cost is accurate, one rounding at a time.
part of cost

proof fn rounds_little(outdoor: F32, setting: Setting, price: Price) {
  require -130.0 <= outdoor <= 160.0

  claim is_accurate(model.lift_from(setting, outdoor) * (price / 24.0), outdoor, setting, price)

  difference_rounds_little(F32(setting), outdoor, F64(setting))
  product_rounds_little(
    model.lift_from(setting, outdoor),
    max(F64(setting) - F64(outdoor), 0.0),
    price,
  )
}

proof fn difference_rounds_little(indoor: F32, outdoor: F32, exact: F64) {
  require -130.0 <= indoor <= 160.0, -130.0 <= outdoor <= 160.0, exact == F64(indoor)

  spec gap = max(exact - F64(outdoor), 0.0)
  spec lift = if indoor - outdoor > 0.0 { indoor - outdoor } else { F32(0) }
  claim 0.0 <= gap <= 291.0
    and 0.0 <= lift <= 291.0
    and (F64(lift) - gap).abs() <= gap * 2e-7 + 1e-42
}

proof fn product_rounds_little(lift: F32, gap: F64, price: F32) {
  require 0.0 <= gap <= 291.0, 0.0 <= lift <= 291.0, 0.0 <= price <= 1e9
  require (F64(lift) - gap).abs() <= gap * 2e-7 + 1e-42

  spec expected = gap * F64(price) / 24.0
  claim (F64(lift * (price / 24.0)) - expected).abs() <= expected * 1e-6 + 1e-30
}
