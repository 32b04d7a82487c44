#!/bin/sh
# Runs the built program, $PROGRAM, on days that are large in each way that a file can be.
set -eu

# Reads a day, and checks that its answers have this line. Any other arguments are options.
expect() {
  line=$1
  shift
  cat > day.txt
  timeout 60 "$PROGRAM" --day day.txt --answers leaning "$@" > out
  grep -qxF "$line" out || { echo "no line '$line' with '$*'"; exit 1; }
}

# Each job has a crew of its own, and is after the one before. The first starts with this much oak.
line_of_crews() {
  awk -v oak="$1" 'BEGIN {
    print "material oak " oak "\nmaterial pine 0\njob j0 c0: oak -1"
    for (n = 1; n <= 50000; n++) print "job j" n " c" n " after j" n - 1 ": pine +1000000000"
  }'
}

line_of_crews 1 | expect 'pine = 50000000000000'
line_of_crews 0 | expect 'j50000: skipped (after j49999)'

# One job is after all the others.
awk 'BEGIN {
  print "material oak 50000"
  for (n = 0; n < 50000; n++) print "job j" n " c" n % 8 ": oak -1"
  printf "job last boss after j0"
  for (n = 1; n < 50000; n++) printf ", j%d", n
  print ": oak -1"
}' | expect 'last: out of stock (oak 0 of 1)'

# One job changes every material.
awk 'BEGIN {
  for (n = 0; n < 10000; n++) print "material m" n " " n
  printf "job all ann: m0 +1"
  for (n = 1; n < 10000; n++) printf ", m%d -1", n
  print ""
}' | expect 'm9999 = 9998'

# One job is on 50 shards, and nearly half of all messages are lost.
for replicas in 1 2 3 5 31; do
  for seed in 1 2 3 4; do
    awk 'BEGIN {
      for (n = 0; n < 50; n++) print "material m" n " 100"
      printf "job all ann: m0 -1"
      for (n = 1; n < 50; n++) printf ", m%d -1", n
      print ""
    }' | expect 'all: done' --shards 50 --loss 45 --replicas "$replicas" --seed "$seed"
  done
done

# Every job brings a leader down.
awk 'BEGIN {
  split("grant prepare vote commit", moments)
  print "material oak 2000\nmaterial pine 0"
  for (n = 0; n < 2000; n++) {
    print "job j" n " c" n % 8 ": oak -1, pine +1"
    print "fail j" n " oak " moments[n % 4 + 1] (n % 3 ? " crash" : " cut-off")
  }
}' | expect 'pine = 2000'

# Every job but the last has this deadline, and they're dealt among this many crews.
hurried() {
  awk -v time="$1" -v crews="$2" 'BEGIN {
    print "material oak 50001"
    for (n = 0; n < 50000; n++) print "job j" n " c" n % crews ": oak -1\ndeadline j" n " " time
    print "job last c0: oak -1"
  }'
}

hurried 1us 1 | expect 'oak = 50000'
hurried 1us 50000 | expect 'oak = 50000'
hurried 10ms 100 | expect 'last: done'
hurried 1m 8 | expect 'oak = 0'
hurried 10ms 1 | expect 'j49999: done (late)'
