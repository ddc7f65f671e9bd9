// The CSV files that several tests share.

// The weather in which `kitchen` and `kitchen_and_cellar` were read.
pub const three_hours = """
  time,outdoor_f,wind_mph
  2024-01-15 00:00,0,0
  2024-01-15 01:00,0,10
  2024-01-15 02:00,10,5

  """

// Its exposure is 20% in still air, and 40% in a wind of 10 mph.
pub const kitchen = """
  time,spot,indoor_f,pipe_f
  2024-01-15 00:00,Kitchen,60,48
  2024-01-15 01:00,Kitchen,60,36
  2024-01-15 02:00,Kitchen,60,45

  """

// The cellar's exposure is 30% in any wind.
pub const kitchen_and_cellar = kitchen + """
  2024-01-15 00:00,Cellar,60,42
  2024-01-15 01:00,Cellar,60,42
  2024-01-15 02:00,Cellar,60,45

  """

pub const ten_degrees = """
  time,outdoor_f,wind_mph
  2024-01-15 00:00,10,0
  2024-01-15 01:00,10,10
  2024-01-15 02:00,10,20

  """
