// Gives an hour the winds of its rows that have no temperature.
part of weather

// The wind in a row that has no temperature. It counts if another row gives its hour one.
pub data LoneWind { hour: Hour, speed: Speed }

// Raises each hour's wind to the strongest of its lone winds. A missing hour stays missing.
pub fn Weather.with_winds(take self, winds: [LoneWind]) -> Weather {
  proved require winds.sorted((a, b) => a.hour < b.hour)

  claim result.span == old @span and are_raised(result.observed(), (old self).observed(), winds)

  span = @span
  var blocks = List<Block>()
  for at, next in take @into_blocks() {
    invariant are_raised(observed_in(blocks), observed_in((old @blocks)[..at]), winds)

    blocks.push(next.with_winds(winds))
  }

  Weather.of_ordered(blocks, span)
}
