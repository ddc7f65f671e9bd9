// The CSV files that several tests share.

// The weather in which `kitchen` and `kitchen_and_cellar` were read.
pub const three_hours = """
  time,outdoor_f,wind_mph
  2024-01-15 00:00,0,0
  2024-01-15 01:00,0,10
  2024-01-15 02:00,10,5

  """

// Its exposure is 20% in still air, and 40% in a wind of 10 mph.
pub const kitchen = """
  time,spot,indoor_f,pipe_f
  2024-01-15 00:00,Kitchen,60,48
  2024-01-15 01:00,Kitchen,60,36
  2024-01-15 02:00,Kitchen,60,45

  """

// The cellar's exposure is 30% in any wind.
pub const kitchen_and_cellar = kitchen + """
  2024-01-15 00:00,Cellar,60,42
  2024-01-15 01:00,Cellar,60,42
  2024-01-15 02:00,Cellar,60,45

  """

pub const ten_degrees = """
  time,outdoor_f,wind_mph
  2024-01-15 00:00,10,0
  2024-01-15 01:00,10,10
  2024-01-15 02:00,10,20

  """

// 02:00 has no temperature, 04:00 and 05:00 have no row, and 06:00 has no wind.
pub const weather_csv = """
  time,outdoor_f,wind_mph
  2024-01-15 00:00,20,0
  2024-01-15 01:00,20,8
  2024-01-15 02:00,,8
  2024-01-15 03:00,10,8
  2024-01-15 06:00,0,
  """

// The kitchen is halfway to outdoors in a wind of 8 mph, and the bath is always a quarter of the
// way.
pub const readings_csv = """
  time,spot,indoor_f,pipe_f
  2024-01-15 00:00,Bath,60,50
  2024-01-15 01:00,Bath,60,50
  2024-01-15 03:00,Bath,60,47.5
  2024-01-15 00:00,Kitchen,60,50
  2024-01-15 01:00,Kitchen,60,40
  2024-01-15 03:00,Kitchen,60,35
  """
