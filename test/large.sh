#!/bin/sh
# Runs plans that are far larger than a lab's through the built program, $PROGRAM.
set -eu

# Prints a plan with this many recipes and products, and a job of 10 g for each recipe. If the third
# argument is 1, each recipe is made from the one before it. A fourth is a list of additives.
plan() {
  awk -v recipes="$1" -v products="$2" -v is_chain="$3" -v additives="${4:-[]}" 'BEGIN {
    printf "{\"project\": \"large\", \"materials\": [{\"name\": \"EC\"}, {\"name\": \"VC\"}],"
    printf "\"catalog\": [{\"sku\": \"V\", \"material\": \"VC\", \"purity\": 100,"
    printf "\"bottle\": \"1 kg\", \"price\": 0}"
    for (i = 0; i < products; i++) {
      printf ",{\"sku\": \"P%d\", \"material\": \"EC\", \"purity\": 100,", i
      printf "\"bottle\": \"100 g\", \"price\": %d, \"on_hand\": \"5 g\"}", 10 + i
    }
    printf "], \"recipes\": ["
    for (i = 0; i < recipes; i++) {
      base = is_chain && i ? "R" (i - 1) : "EC"
      printf "%s{\"name\": \"R%d\", \"min_purity\": 99, \"blend_by\": \"mass\",", i ? "," : "", i
      printf "\"additives\": %s,", additives
      printf "\"solvents\": [{\"name\": \"%s\", \"parts\": 1}]}", base
    }
    printf "], \"batch\": ["
    for (i = recipes - 1; i >= 0; i--) {
      printf "{\"recipe\": \"R%d\", \"amount\": \"10 g\"}%s", i, i ? "," : ""
    }
    print "]}"
  }'
}

expect_order() {
  grep -q "^Total to order  *$1\$" out || { echo "expected an order of $1: $(tail -3 out)"; exit 1; }
}

# Stock solutions 100,000 deep need 1,000,000 g. The shelf has 100 g, so that's 9,999 bottles.
plan 100000 20 1 > deep.json
"$PROGRAM" deep.json > out
expect_order 99990.00

expect_row() {
  grep -A 3 "^Makeup of $1\$" out | grep -q "^$2  *$3 " || { echo "expected $3% $2 in $1"; exit 1; }
}

# Adding 0.001 wt% of VC at each depth leaves 0.99999 to the power of 100,000 of EC, or about 1/e.
plan 100000 20 1 '[{"name": "VC", "concentration": "0.001 wt%"}]' > diluted.json
"$PROGRAM" diluted.json > out
expect_row R99999 EC 36.788

# Each of those stock solutions already has the final 2 wt%, so VC is only weighed for the first.
plan 100000 20 1 '[{"name": "VC", "concentration": "2 wt%", "final": true, "min_purity": 100}]' \
  > finals.json
"$PROGRAM" finals.json > out
expect_row R99999 VC 2.000
grep -q '^VC (V)  *20000.000000 g ' out || { echo "expected 20 kg of VC: $(grep '^VC (V)' out)"; exit 1; }

# 20,000 recipes need 200,000 g. The shelf has 5,000 g in 1,000 products, so that's 1,950 bottles.
plan 20000 1000 0 > wide.json
"$PROGRAM" wide.json > out
expect_order 19500.00

# 20,000 recipes at 1,000 purities first order 200 or so bottles of each of 1,000 products. The last
# recipe needs a drum, which leaves all of those spare.
awk 'BEGIN {
  printf "{\"project\": \"spares\", \"materials\": [{\"name\": \"EC\"}], \"catalog\": ["
  for (i = 0; i < 1000; i++) {
    printf "{\"sku\": \"P%d\", \"material\": \"EC\", \"purity\": %.3f,", i, 100 - i / 1000
    printf "\"bottle\": \"1 g\", \"price\": %d},", 2000 - i
  }
  printf "{\"sku\": \"drum\", \"material\": \"EC\", \"purity\": 100,"
  printf "\"bottle\": \"1000 kg\", \"price\": 500000}], \"recipes\": ["
  for (i = 0; i <= 20000; i++) {
    purity = 100 - int(i / 20) / 1000
    printf "%s{\"name\": \"R%d\", \"min_purity\": %.3f,", i ? "," : "", i, purity
    printf "\"blend_by\": \"mass\", \"solvents\": [{\"name\": \"EC\", \"parts\": 1}]}"
  }
  printf "], \"batch\": ["
  for (i = 0; i < 20000; i++) printf "{\"recipe\": \"R%d\", \"amount\": \"10 g\"},", i
  print "{\"recipe\": \"R20000\", \"amount\": \"800 kg\"}]}"
}' > spares.json
"$PROGRAM" spares.json > out
expect_order 500000.00

# A gram of each of those products is now on the shelf, and marked. It's all used, and only the drum
# is ordered.
sed 's/"bottle": "1 g"/&, "on_hand": "1 g", "use_first": true/g' spares.json > marked.json
"$PROGRAM" marked.json > out
expect_order 500000.00
emptied=$(grep -c '^EC (P[0-9]*)  *1.000000 g ' out)
[ "$emptied" = 1000 ] || { echo "expected 1000 marked products to be emptied: $emptied"; exit 1; }

# 2,000 recipes each blend the two before them with EC, and top up one of two additives, by turns.
awk 'BEGIN {
  printf "{\"project\": \"blends\", \"materials\": [{\"name\": \"EC\"}, {\"name\": \"A0\"},"
  printf "{\"name\": \"A1\"}], \"catalog\": ["
  split("EC A0 A1", names)
  for (i = 1; i <= 3; i++) {
    printf "%s{\"sku\": \"%s\", \"material\": \"%s\",", (i > 1 ? "," : ""), names[i], names[i]
    printf "\"purity\": 99.9, \"bottle\": \"1 kg\", \"price\": 1}"
  }
  printf "], \"recipes\": ["
  for (i = 0; i < 2000; i++) {
    printf "%s{\"name\": \"R%d\", \"min_purity\": 99, \"blend_by\": \"mass\",", i ? "," : "", i
    printf "\"additives\": [{\"name\": \"A%d\", \"concentration\": \"2 wt%%\", \"final\": true}],", i % 2
    printf "\"solvents\": [{\"name\": \"EC\", \"parts\": 1}"
    if (i > 1) printf ",{\"name\": \"R%d\", \"parts\": 1},{\"name\": \"R%d\", \"parts\": 1}", i - 1, i - 2
    printf "]}"
  }
  printf "], \"batch\": ["
  for (i = 0; i < 2000; i++) printf "%s{\"recipe\": \"R%d\", \"amount\": \"10 g\"}", i ? "," : "", i
  print "]}"
}' > blends.json
timeout 10 "$PROGRAM" blends.json > out
expect_row R1998 A0 2.000

# 3,000 materials each come in six sizes at one price for a gram. The cheapest order has 36 bottles.
awk 'BEGIN {
  printf "{\"project\": \"sizes\", \"materials\": ["
  for (i = 0; i < 3000; i++) printf "%s{\"name\": \"M%d\"}", i ? "," : "", i
  printf "], \"catalog\": ["
  split("10 25 50 100 250 500", sizes)
  for (i = 0; i < 18000; i++) {
    size = sizes[i % 6 + 1]
    printf "%s{\"sku\": \"P%d\", \"material\": \"M%d\",", i ? "," : "", i, i / 6
    printf "\"purity\": 100, \"bottle\": \"%d g\", \"price\": %d}", size, size
  }
  printf "], \"recipes\": ["
  for (i = 0; i < 3000; i++) {
    printf "%s{\"name\": \"R%d\", \"min_purity\": 99, \"blend_by\": \"mass\",", i ? "," : "", i
    printf "\"solvents\": [{\"name\": \"M%d\", \"parts\": 1}]}", i
  }
  printf "], \"batch\": ["
  for (i = 0; i < 3000; i++) printf "%s{\"recipe\": \"R%d\", \"amount\": \"15003 g\"}", i ? "," : "", i
  print "]}"
}' > sizes.json
timeout 10 "$PROGRAM" sizes.json > out
expect_order 45015000.00
