#!/bin/sh
# Runs the built program, $PROGRAM, on a large estate and on very large floors.
set -eu

# Prints a plan of $1 floors, each a grid of $2 by $2 roughly drawn rooms with a door apiece.
# Its walls are about $3 mm thick. If there's a $4, one room in that many is common.
estate() {
  awk -v floors="$1" -v side="$2" -v wall="$3" -v every="${4:-0}" '
    function inset() { return wall / 2 - 10 + int(rand() * 21) }
    BEGIN {
      srand(1)
      printf "{\"floors\": ["
      for (floor = 0; floor < floors; floor++) {
        printf "%s{\"id\": \"%d\", \"rooms\": [", (floor ? "," : ""), floor
        for (n = 0; n < side * side; n++) {
          x = n % side * 4000; y = int(n / side) * 3000
          west = x + inset(); east = x + 4000 - inset()
          south = y + inset(); north = y + 3000 - inset()
          common = every && n % every == 0 ? "\"common\": true, " : ""
          printf "%s{\"id\": \"R%d\", %s\"outline\": [[%d,%d],[%d,%d],[%d,%d],[%d,%d]]}\n",
            (n ? "," : ""), n, common, west, south, east, south, east, north, west, north
        }
        printf "], \"doors\": ["
        for (n = 0; n < side * side; n++) {
          printf "%s{\"id\": \"D%d\", \"at\": [%d,%d]}\n",
            (n ? "," : ""), n, n % side * 4000 + 2000, int(n / side) * 3000 + wall / 2 - 50
        }
        printf "]}"
      }
      print "]}"
    }'
}

estate 200 15 100 | "$PROGRAM" - --out model.json > report
test "$(grep -c '^Floor .*: 225 rooms, 480 walls, 225 doors, 0 findings$' report)" = 200

estate 1 100 100 | "$PROGRAM" - --out model.json > report
grep -qx 'Floor 0: 10,000 rooms, 20,200 walls, 10,000 doors, 0 findings' report

estate 1 100 150 3 | "$PROGRAM" - --out model.json > report
grep -qx 'Floor 0: 10,000 rooms, 20,200 walls, 10,000 doors, 0 findings' report
test "$(grep -c '"common": true' model.json)" = 3334

# Four rooms meet at each of 2,500 staggered crossings, where just the shortest wall stays open.
awk '
  function room(id, west, south, east, north) {
    printf "%s{\"id\": \"%s%d\", \"outline\": [[%d,%d],[%d,%d],[%d,%d],[%d,%d]]}\n",
      (rooms++ ? "," : ""), id, n,
      x + west, y + south, x + east, y + south, x + east, y + north, x + west, y + north
  }
  BEGIN {
    printf "{\"floors\": [{\"id\": \"0\", \"rooms\": ["
    for (n = 0; n < 2500; n++) {
      x = n % 50 * 8000; y = int(n / 50) * 10000
      room("A", 0, 0, 3000, 4000); room("B", 3200, 0, 6000, 3850)
      room("C", 0, 4200, 2600, 8000); room("D", 2800, 4050, 6000, 8000)
    }
    print "]}]}"
  }' | "$PROGRAM" - > report || test $? = 1
test "$(grep -c 'is left open' report)" = 2500
test "$(grep -c 'is left open between rooms A[0-9]* and C' report)" = 2500

estate 1 100 400 | "$PROGRAM" - --thickest-wall 2000 --out model.json > report
grep -qx 'Floor 0: 10,000 rooms, [0-9,]* walls, 10,000 doors, 0 findings' report
grep -q '^  19,800 thick walls, in ' report
