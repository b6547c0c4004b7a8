#!/bin/sh
# Checks that every file that fits gets ready, in plans that take too many days for the generated
# tests: stays of a minute, slow lines, tiny allowances, and files that fit nowhere.
# To search longer, run it by hand with the first and last seed, and PROGRAM set.
set -eu

# Sets $n to a number below $1. It's the same on every machine.
below() {
  state=$(( (state * 1103515245 + 12345) % 2147483648 ))
  n=$(( state / 65536 % $1 ))
}

# Sets $choice to one of the arguments.
pick() {
  below $#
  shift $n
  choice=$1
}

clock() { printf '%d:%02d' $(( $1 % 1440 / 60 )) $(( $1 % 60 )); }

# Prints a window that begins soon after one of the household's times of day.
print_window() {
  pick $times; below 20; from=$(( choice + n ))
  pick 1 2 3 5 10 20 30 60 240
  printf ' %s-%s' "$(clock $from)" "$(clock $(( from + choice )))"
}

# Past seed 2000, most hours are for some days of the week.
print_days() {
  if [ $seed -le 2000 ]; then return; fi
  pick '' ' sat' ' sat' ' sun' ' sat,sun' ' mon-fri' ' fri-mon' ' tue,sat'
  printf '%s' "$choice"
}

# Past seed 3000 there's a stream, and the line and the allowance grow by just what it takes.
print_connection() {
  pick 10 20 49 50 51 100 300 1000; allowance=$choice
  pick 1 8 16 100; internet=$choice
  if [ $seed -gt 3000 ]; then
    pick 8 80 8000; speed=$choice
    pick 0 420 710 1140 1425; from=$choice
    pick 10 60 720 1439; minutes=$choice
    printf 'stream %sMbit hours' $speed; print_days
    echo " $(clock $from)-$(clock $(( from + minutes )))"
    allowance=$(( allowance + speed * minutes * 60 / 8 ))
    internet=$(( internet + speed ))
  fi
  echo "allowance ${allowance}MB"
  echo "internet ${internet}Mbit"
}

print_plan() {
  if [ $seed -gt 2000 ]; then pick mon tue wed thu fri sat sun; echo "start $choice"; fi
  print_connection
  pick 1 10 40 100; echo "wifi ${choice}Mbit"
  pick 0 420 710 1140 1425; times=$choice
  pick 0 420 710 1140 1425; times="$times $times $choice"

  below 5; last=$n
  for device in $(seq 0 $last); do
    pick 0 50 120 1000 1000 1000; printf 'device d%s free %sMB hours' $device $choice
    below 10
    case $n in
      0) print_days; printf ' always' ;;
      1 | 2 | 3) print_days; print_window; print_days; print_window ;;
      *) print_days; print_window ;;
    esac
    echo
  done

  for file in first second; do
    pick 10 50 51 120 200; printf 'file %s %sMB for d0' $file $choice
    for device in $(seq 1 $last); do
      below 2
      if [ $n = 0 ]; then printf ' d%s' $device; fi
    done
    echo
  done
}

for seed in $(seq "${1:-1}" "${2:-150}"); do
  state=$(( seed * 7919 ))
  print_plan > plan
  pick 0 20 60; options="--seed $seed --drop $choice"
  pick 0 3 20; options="$options --delay $choice"
  pick 0 5 20; options="$options --damage $choice"
  pick 0 0 2 25; options="$options --shutdowns $choice"

  # A file that fits nowhere mustn't hold up the others.
  if [ $(( seed % 3 )) = 0 ]; then echo "file huge 99GB for d0" >> plan; fi

  # Past seed 1000, some devices go missing for a few days, and then keep coming back.
  if [ $seed -gt 1000 ]; then
    for device in $(seq 0 $last); do
      below 4; from=$(( 1 + n )); below 8
      if [ $n -ge 4 ]; then
        echo "close d$device day $from 0:00 until day $(( from + n - 2 )) 0:00" >> plan
      fi
    done
  fi

  days=500
  if [ $seed -gt 2000 ]; then days=3500; fi

  # The exit code is also 1 when a file doesn't fit.
  code=0
  "$PROGRAM" plan --days $days $options > out || code=$?
  if [ $code -gt 1 ] || ! grep -q '^Delivered' out || grep -q 'not ready: has' out; then
    echo "with $options, this plan didn't finish:"
    cat plan
    head -20 out
    exit 1
  fi
done
