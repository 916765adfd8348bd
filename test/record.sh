# Makes the recordings afresh. Run it from the project's top, on a quiet machine with four processors.
set -eu
stet build src/record.stet -o tmp/record

# Takes the recording's name and length, and then the simulation's arguments.
record() {
  name=$1 length=$2
  shift 2
  python3 test/lockstep.py "$@" --seconds 3 | {
    read -r pids
    sleep 0.5  # Workers with no barrier take some steps to drift apart.
    tmp/record $pids --for "$length" > "src/recordings/$name.txt"
  }
}

for barrier in pthread python pipes collector exchange tree doubling; do
  record $barrier 370ms 20 40 30 50 --barrier $barrier
done
record edges 1s 20 30 40 50 --barrier edges
record rival 450ms 30 30 30 --barrier exchange --rival 2
record partway 720ms 40 80 100 60 --exchange 0.9
record sleeper 450ms 20 40 20 --sleeper 2
record line 1200ms 20 40 30 50 --barrier edges
record ring 1200ms 50 20 20 10 --barrier ring --rival 4
