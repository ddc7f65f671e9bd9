# The load to time $PROGRAM on. Run it in a folder that has bench/make_load.py's files.
set -eu

for weather in us metric; do
  for run in 0 1 2 3 4 5 6 7 8 9; do
    "$PROGRAM" $weather.csv readings.csv --margin $run --price 0.2$run --insulation ${run}5
  done
  "$PROGRAM" $weather.csv readings.csv --hourly > hourly-$weather.csv
done
