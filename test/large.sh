#!/bin/sh
# Runs a simulated region through the built program, and checks the limits against the real
# capacities. SITES and DAYS (up to three years) set its size.
set -eu

sites=${SITES:-3000}
days=${DAYS:-90}

# Each site has a few cuts a day, and some have generators. Routes are up to ten relays long.
awk -v sites="$sites" -v days="$days" '
  function log_row(minute, event, value, bank) {
    printf "%s %02d:%02d,s%d,%s,%s,%s\n", date[int(minute / 1440)], int(minute / 60) % 24,
      minute % 60, site, event, value, bank > "log.csv"
  }

  function recharge(minutes) {
    charge += minutes * 3000 * (0.6 + 0.4 * rand())
    if (charge > full) charge = full
  }

  BEGIN {
    srand(1)
    split("31 28 31 30 31 30 31 31 30 31 30 31", month_days)
    for (year = 2021; year <= 2023; year++)
      for (month = 1; month <= 12; month++)
        for (day = 1; day <= month_days[month]; day++)
          date[dates++] = sprintf("%d-%02d-%02d", year, month, day)

    print "site,via" > "sites.csv"
    print "bank,rated_wh" > "banks.csv"
    print "time,site,event,value,bank" > "log.csv"
    for (site = 0; site < sites; site++) {
      relay = site - 1 - int(rand() * (site % 100 < 8 ? site % 100 : 8))
      if (site % 100 == 0 || depth[relay] == 10) relay = site - site % 100
      depth[site] = relay == site ? 0 : depth[relay] + 1
      print "s" site "," (relay == site ? "" : "s" relay) > "sites.csv"
      print "b" site ",9600" > "banks.csv"

      load = 800 + 100 * int(rand() * 10)
      endurance = 20 + int(rand() * (9600 * 60 / load - 20))
      full = endurance * load
      charge = full
      was_measured = 0
      log_row(0, "install", "", "b" site)
      log_row(0, "load", load, "")
      log_row(0, "charger", 3000, "")
      log_row(0, "mains_on", "", "")

      for (now = 0; now < days * 1440; ) {
        on = 10 + int(rand() * 600)
        off = 5 + int(rand() * 360)
        recharge(on)
        now += on
        log_row(now, "mains_off", "", "")
        alone = site % 5 == 0 && off > 45 ? 45 : off
        if (alone * load > charge) {
          log_row(now + int(charge / load), "shutdown", "", "")
          charge = 0
          # Even at half rate, the charger fills a bank of this rating in 384 minutes.
          if (on >= 384 && now > (days - 170) * 1440) was_measured = 1
        } else charge -= alone * load

        if (alone < off) {
          log_row(now + alone, "generator_on", "", "")
          log_row(now + off, "generator_off", "", "")
          recharge(off - alone)
        }

        now += off
        log_row(now, "mains_on", "", "")
      }

      print "b" site, full / 60, was_measured > "truth"
    }
  }'

"$PROGRAM" learn --sites sites.csv --banks banks.csv log.csv > learned
"$PROGRAM" learn log.csv > again
test "$(cat again)" = "Added 0 new rows."

# Every bank is within its limits, and one that lately ran out from full is measured to within 5%.
# A time is rounded down to a minute, in which a site draws up to 30 Wh.
"$PROGRAM" banks | tr -d , | awk -v sites="$sites" '
  NR == FNR { truth[$1] = $2; was_measured[$1] = $3; next }
  FNR > 1 {
    is_wrong = $4 > truth[$1] || $6 + 30 < truth[$1]
    is_vague = was_measured[$1] && $6 - $4 > 0.1 * truth[$1] + 2
    if (is_wrong || is_vague) print $0, "really holds", truth[$1]; else right++
  }
  END { exit right != sites }' truth -

"$PROGRAM" plan --new 100 --size 9600 > plan
grep -q '^ 100  s' plan
grep -q 'Move used banks' plan

# Used banks that are nearly as good as new all find a place too.
cp banks.csv more.csv
echo time,site,event,value,bank > tests.csv
for bank in $(seq 20); do
  echo "u$bank,9600" >> more.csv
  echo "$(tail -n 1 log.csv | cut -d , -f 1),,test,9600,u$bank" >> tests.csv
done

"$PROGRAM" learn --banks more.csv tests.csv > learned
"$PROGRAM" plan --new 100 --size 9600 > plan
grep -q '^ 100  s' plan
test "$(grep -c '^u[0-9]* *9,120  s' plan)" = 20

# New banks that are weaker than those never make the plan lose more than having none.
lost() { "$PROGRAM" plan "$@" | tr -d , | awk 'NR == 2 { print $8 }'; }
without=$(lost)
test "$(lost --new 1 --size 4800)" -le "$without"
test "$(lost --new 100 --size 4800)" -le "$without"

# Chargers change no other table. The savings add up to the difference between the totals, and the
# blame to what's still lost, give or take half a minute for each number that's rounded.
timeout 120 "$PROGRAM" plan --new 100 --size 9600 --chargers 200 --watts 6000 --why > charged
grep -q '^ 200  s.* 3,000  *4,800 ' charged
sed '2d; /^Fit new 6,000 W/,/^$/d; /^Still lost/,/^$/d' charged > others
sed 2d plan | diff - others
tr -d , < charged | awk '
  function is_near(a, b, rounded) { return 2 * (a - b) <= rounded && 2 * (b - a) <= rounded }
  NR == 2 { before = $3; after = $8 }
  /^(Fit new|Move used)/ { is_saving = 1; getline; next }
  NF == 0 { is_saving = 0 }
  is_saving { saved += $NF; moves++ }
  $1 == "(all)" { blamed = $3 + $4 }
  END { exit !(is_near(before - after, saved, moves + 2) && is_near(after, blamed, 3)) }'

# With every bank tested at the end, the plan is the same if the meters were only read then too.
end=$(tail -n +2 log.csv | cut -d , -f 1 | sort -u | tail -n 1)
echo time,site,event,value,bank > tests.csv
awk -v end="$end" '{ print end ",,test," int($2) "," $1 }' truth >> tests.csv
awk -F , -v OFS=, -v end="$end" '$3 == "load" || $3 == "charger" { $1 = end } 1' log.csv > late.csv
for log in log late; do
  rm batteries.memory
  "$PROGRAM" learn --sites sites.csv --banks banks.csv $log.csv tests.csv > learned
  "$PROGRAM" plan --new 100 --size 9600 --chargers 200 --watts 6000 --why > $log.plan
done

grep -q '^ 200  s.* 3,000  *4,800 ' late.plan
diff log.plan late.plan
