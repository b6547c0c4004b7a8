#!/bin/sh
# Checks that every file that fits gets ready, in plans that take too many days for the generated
# tests: stays of a minute, slow lines, tiny allowances, and files that fit nowhere.
#
#     sweep.sh [daily | missing | weekly | stream] [--plans COUNT] [--skip COUNT]
#
# To search longer, run it by hand in an empty folder, with PROGRAM set.
set -eu

kind=daily plans=150 skip=0
while [ $# -gt 0 ]; do
  case $1 in
    --plans) plans=$2; shift ;;
    --skip) skip=$2; shift ;;
    *) kind=$1 ;;
  esac
  shift
done

# Each kind starts at a seed of its own, so that it doesn't repeat another's households.
case $kind in
  daily)   has_missing=false has_weekdays=false has_stream=false days=500  first_seed=1 ;;
  missing) has_missing=true  has_weekdays=false has_stream=false days=500  first_seed=1001 ;;
  weekly)  has_missing=true  has_weekdays=true  has_stream=false days=3500 first_seed=2001 ;;
  stream)  has_missing=true  has_weekdays=true  has_stream=true  days=3500 first_seed=3001 ;;
  *) echo "$kind isn't daily, missing, weekly or stream" >&2; exit 2 ;;
esac

# Sets $n to a number below $1. It's the same on every machine.
below() {
  state=$(( (state * 1103515245 + 12345) % 2147483648 ))
  n=$(( state / 65536 % $1 ))
}

# Sets $choice to one of the arguments.
pick() {
  below $#
  shift $n
  choice=$1
}

clock() { printf '%d:%02d' $(( $1 % 1440 / 60 )) $(( $1 % 60 )); }

# Prints a window that begins soon after one of the household's times of day.
print_window() {
  pick $times; below 20; from=$(( choice + n ))
  pick 1 2 3 5 10 20 30 60 240
  printf ' %s-%s' "$(clock $from)" "$(clock $(( from + choice )))"
}

# With weekdays, most hours are for some days of the week.
print_days() {
  if ! $has_weekdays; then return; fi
  pick '' ' sat' ' sat' ' sun' ' sat,sun' ' mon-fri' ' fri-mon' ' tue,sat'
  printf '%s' "$choice"
}

# With a stream, the line and the allowance grow by just what it takes.
print_connection() {
  pick 10 20 49 50 51 100 300 1000; allowance=$choice
  pick 1 8 16 100; internet=$choice
  if $has_stream; then
    pick 8 80 8000; speed=$choice
    pick 0 420 710 1140 1425; from=$choice
    pick 10 60 720 1439; minutes=$choice
    printf 'stream %sMbit hours' $speed; print_days
    echo " $(clock $from)-$(clock $(( from + minutes )))"
    allowance=$(( allowance + speed * minutes * 60 / 8 ))
    internet=$(( internet + speed ))
  fi
  echo "allowance ${allowance}MB"
  echo "internet ${internet}Mbit"
}

print_plan() {
  if $has_weekdays; then pick mon tue wed thu fri sat sun; echo "start $choice"; fi
  print_connection
  pick 1 10 40 100; echo "wifi ${choice}Mbit"
  pick 0 420 710 1140 1425; times=$choice
  pick 0 420 710 1140 1425; times="$times $times $choice"

  below 5; last=$n
  for device in $(seq 0 $last); do
    pick 0 50 120 1000 1000 1000; printf 'device d%s free %sMB hours' $device $choice
    below 10
    case $n in
      0) print_days; printf ' always' ;;
      1 | 2 | 3) print_days; print_window; print_days; print_window ;;
      *) print_days; print_window ;;
    esac
    echo
  done

  for file in first second; do
    pick 10 50 51 120 200; printf 'file %s %sMB for d0' $file $choice
    for device in $(seq 1 $last); do
      below 2
      if [ $n = 0 ]; then printf ' d%s' $device; fi
    done
    echo
  done
}

for seed in $(seq $(( first_seed + skip )) $(( first_seed + skip + plans - 1 ))); do
  state=$(( seed * 7919 ))
  print_plan > plan
  pick 0 20 60; options="--seed $seed --drop $choice"
  pick 0 3 20; options="$options --delay $choice"
  pick 0 5 20; options="$options --damage $choice"
  pick 0 0 2 25; options="$options --shutdowns $choice"

  # A file that fits nowhere mustn't hold up the others.
  if [ $(( seed % 3 )) = 0 ]; then echo "file huge 99GB for d0" >> plan; fi

  # Some devices go missing for a few days, and then keep coming back.
  if $has_missing; then
    for device in $(seq 0 $last); do
      below 4; from=$(( 1 + n )); below 8
      if [ $n -ge 4 ]; then
        echo "close d$device day $from 0:00 until day $(( from + n - 2 )) 0:00" >> plan
      fi
    done
  fi

  # The exit code is also 1 when a file doesn't fit.
  code=0
  "$PROGRAM" plan --days $days $options > out || code=$?
  if [ $code -gt 1 ] || ! grep -q '^Delivered' out || grep -q 'not ready: has' out; then
    echo "with $options, this plan didn't finish:"
    cat plan
    head -20 out
    exit 1
  fi
done
