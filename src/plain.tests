// The plain version: the model in F64, an hour at a time. It shares no arithmetic with the program.
import ./model { Exposure }

pub fn temperature(exposure: Exposure, setting: Int, outdoor: F32, wind: F32) -> F64 {
  outside = F64(outdoor)
  inside = max(F64(setting), outside)
  exposed = min(F64(exposure.calm) + F64(exposure.per_wind) * F64(wind), 1.0)
  inside - exposed * (inside - outside)
}

pub fn cost(setting: Int, outdoor: F32, price: F32) -> F64 {
  degree_days = max(F64(setting) - F64(outdoor), 0.0) / 24.0
  degree_days * F64(price)
}
