#!/bin/sh
# Tests the output and exit codes of the built program, $PROGRAM. It runs in an empty folder.
set -eu

# Runs a command, saves what it prints in the files out and err, and checks its exit code.
expect_exit() {
  expected_code=$1
  shift
  code=0
  "$@" > out 2> err || code=$?
  if [ "$code" != "$expected_code" ]; then
    echo "$*: expected exit code $expected_code, but got $code: $(cat err)"
    exit 1
  fi
}

expect_text() {
  grep -qF -- "$2" "$1" || { echo "expected '$2' in $1, but got: $(cat "$1")"; exit 1; }
}

cat > weather.csv <<END
time,outdoor_f,wind_mph
2024-01-15 00:00,20,0
2024-01-15 01:00,20,8
2024-01-15 03:00,10,8
END
cat > readings.csv <<END
time,spot,indoor_f,pipe_f
2024-01-15 00:00,Kitchen,60,50
2024-01-15 01:00,Kitchen,60,40
END

expect_exit 0 "$PROGRAM" weather.csv readings.csv
expect_text out 'Set the thermostat to 65 °F.'
expect_text out 'Missing hours: 1 of 4'

expect_exit 1 "$PROGRAM" weather.csv readings.csv --highest 60
expect_text out 'No setting up to 60 °F is safe.'

expect_exit 2 "$PROGRAM" missing.csv readings.csv
expect_text err 'no such file or folder'

# Output that's lost gets its own code, whichever stream it was for.
if [ -e /dev/full ]; then
  expect_exit 3 sh -c '"$PROGRAM" weather.csv readings.csv > /dev/full'
  expect_exit 3 sh -c '"$PROGRAM" weather.csv readings.csv --hourly > /dev/full'
  expect_exit 3 sh -c '"$PROGRAM" weather.csv readings.csv --hourly 2> /dev/full'
  expect_text out '2024-01-15 03:00,10.00,8.00'
fi

expect_exit 0 "$PROGRAM" --help
expect_text out usage
