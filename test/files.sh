#!/bin/sh
# Checks that a log takes about as much work in thousands of files as it does in one.
set -eu

# In every hour of 336 days, each of 30 sites has a cut, and a bank is tested.
awk 'BEGIN {
  print "site,via" > "sites.csv"
  print "bank,rated_wh\nb,9600" > "banks.csv"
  print "time,site,event,value,bank" > "log.csv"
  for (site = 0; site < 30; site++) print "s" site "," > "sites.csv"
  for (hour = 0; hour < 336 * 24; hour++) {
    day = int(hour / 24)
    time = sprintf("2021-%02d-%02d %02d", 1 + day / 28, 1 + day % 28, hour % 24)
    print time ":00,,test," 9000 - day ",b" > "log.csv"
    for (site = 0; site < 30; site++) {
      print time ":10,s" site ",mains_off,," > "log.csv"
      print time ":40,s" site ",mains_on,," > "log.csv"
    }
  }
}'

# Puts each run of this many rows in a file of its own, in a new folder.
split_log() {
  mkdir "$1"
  awk -v folder="$1" -v rows="$2" '
    NR == 1 { header = $0; next }
    (NR - 2) % rows == 0 {
      close(file)
      file = sprintf("%s/%05d", folder, (NR - 2) / rows)
      print header > file
    }
    { print > file }' log.csv
}

# Prints the milliseconds that a first `learn` spends computing, which a busy machine adds little to.
work() {
  rm -f batteries.memory
  (set -e; "$PROGRAM" learn --sites sites.csv --banks banks.csv "$@" > out; times > spent)
  awk -F '[ms]' 'NR == 2 { print int(60000 * $1 + 1000 * $2) }' spent
}

in_one=$(work log.csv)
mv out expected

expect_as_quick() {
  spent=$(work "$@")
  cmp out expected
  if [ "$spent" -gt $((10 * in_one + 1000)) ]; then
    echo "learn $1 $2 ... took $spent ms, where one file took $in_one ms"
    exit 1
  fi
}

split_log hours 61
expect_as_quick hours/*
expect_as_quick $(ls -r hours/*)
expect_as_quick hours/* log.csv hours/*
expect_as_quick $(printf -- '--forget=%s ' hours/*) log.csv
