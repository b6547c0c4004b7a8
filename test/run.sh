#!/bin/sh
# Tests the output and exit codes of the built program, $PROGRAM. It runs in an empty folder.
set -eu

# Runs a command, saves what it prints in the files out and err, and checks its exit code.
expect_exit() {
  expected_code=$1
  shift
  code=0
  "$@" > out 2> err || code=$?
  if [ "$code" != "$expected_code" ]; then
    echo "$*: expected exit code $expected_code, but got $code: $(cat err)"
    exit 1
  fi
}

expect_text() {
  grep -qF -- "$2" "$1" || { echo "expected '$2' in $1, but got: $(cat "$1")"; exit 1; }
}

expect_line() {
  grep -qE -- "$1" out || { echo "expected a line like '$1', but got: $(cat out)"; exit 1; }
}

examples=$(dirname "$0")/../examples

# On a calm network, each byte comes down the line once, but for the start of one piece. Cleo takes
# that to bed unfinished, and the others don't wait for her.
expect_exit 0 "$PROGRAM" "$examples/game-night.txt"
expect_line '^Delivered +143.0 GB$'
expect_line '^Downloaded +49.0 GB$'
expect_line '^Fetched twice +40.1 MB$'

# With every kind of fault, all five files still get ready, and under 3 GB is fetched twice.
for seed in 1 2 3 4 5; do
  expect_exit 0 "$PROGRAM" "$examples/game-night.txt" --seed $seed \
    --drop 20 --repeat 5 --delay 3 --damage 2 --shutdowns 6
  expect_line '^Fetched twice +([0-2]\.[0-9] GB|[0-9.]+ MB)$'
done

# The README's school week.
expect_exit 0 "$PROGRAM" "$examples/school-week.txt"
expect_line '^ada +game-update +80.0 GB +day 5 Tue 07:02$'
expect_line '^ben +game-update +80.0 GB +day 5 Tue 17:01$'
expect_line '^cleo +film +4.0 GB +day 9 Sat 09:01$'

# The same, with the README's television.
{ cat "$examples/school-week.txt"; echo 'stream 5Mbit hours 19:00-21:00 sat,sun 14:00-16:00'; } > tv
expect_exit 0 "$PROGRAM" tv
expect_line '^ada +game-update +80.0 GB +day 6 Wed 17:35$'
expect_line '^Downloaded +129.0 GB$'
expect_line '^Streamed +45.0 GB$'

# Ben's laptop never comes back, and the others finish without it.
expect_exit 1 "$PROGRAM" "$examples/closed-laptop.txt" --days 5 --story
expect_line '^day 2 07:45  ben shuts down'
expect_line '^day 2 16:00  ben stays off$'
expect_line '^ada +game-update +45.0 GB +day '
expect_line '^ben +game-update +45.0 GB +not ready'
expect_line '^cleo +game-update +45.0 GB +day '

# Cleo's laptop is gone for good, and the desktop goes on carrying between the other two.
cat > gone <<PLAN
allowance 30GB
internet 20Mbit
device ada free 100GB hours 15:00-18:00
device ben free 100GB hours 18:00-21:00
device cleo free 100GB hours 16:00-20:00
device desktop free 20GB hours always
file game 80GB for ada ben cleo
close cleo day 1 0:00
PLAN
expect_exit 1 "$PROGRAM" gone --days 5
expect_line '^ada +game +80.0 GB +day 4 '
expect_line '^ben +game +80.0 GB +day 4 '
expect_line '^Downloaded +80.0 GB$'

# The largest download that a plan can list.
cat > largest <<PLAN
allowance 100TB
internet 10Gbit
wifi 100Gbit
device ada free 100TB hours 15:00-20:00
device ben free 100TB hours 16:00-21:00
device desktop free 100TB hours always
file everything 100TB for ada ben
PLAN
expect_exit 0 "$PROGRAM" largest
expect_line '^Delivered +200.0 TB$'

# The same, over a weekend.
sed 's/hours 15:00-20:00/hours mon-fri 15:00-20:00 sat,sun always/; s/hours 16/hours sun 16/' largest > weekend
echo 'start sat' >> weekend
expect_exit 0 "$PROGRAM" weekend
expect_line '^Delivered +200.0 TB$'

# The same, beside a stream that takes half of the line and over half of the allowance.
{ cat weekend; echo 'stream 5Gbit hours always'; } > streaming
expect_exit 0 "$PROGRAM" streaming
expect_line '^Delivered +200.0 TB$'
expect_line '^2 Sun +100.0 TB +100.0 TB$'

# The fastest stream that a plan can list is over the largest allowance in two seconds.
{ sed 's/10Gbit/800000Gbit/' largest; echo 'stream 799999Gbit hours always'; } > fastest
expect_exit 2 "$PROGRAM" fastest
expect_text err 'the stream alone needs more than the allowance on day 1'

# A thousand small files.
printf 'allowance 20GB\ninternet 20Mbit\n' > many
printf 'device %s free 20GB hours 16:00-20:00\n' ada ben cleo >> many
printf 'file photo-%s 10MB for ada ben cleo\n' $(seq 1000) >> many
expect_exit 0 "$PROGRAM" many
expect_line '^Downloaded +10.0 GB$'

expect_exit 2 "$PROGRAM" missing
expect_text err 'no such file or folder'

expect_exit 0 "$PROGRAM" --help
expect_text out usage
