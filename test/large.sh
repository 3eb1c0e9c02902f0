#!/bin/sh
# Runs the built program, $PROGRAM, on far more awards than a real student has.
set -eu

folder=$(mktemp -d)
trap 'rm -rf "$folder"' EXIT
cd "$folder"

# Prints COUNT whole awards in multiples of $250, with a mix of eligible costs and exclusions.
awards() {
  prefix=$1 count=$2 at=1
  while [ "$at" -le "$count" ]; do
    case $((at % 4)) in
      0) terms='"pays_for":["tuition"]' ;;
      1) terms='"pays_for":["housing","books"]' ;;
      2) terms="\"excludes\":[\"$prefix $((at - 1))\"]" ;;
      3) terms='"pays_for":["tuition","books"]' ;;
    esac
    [ "$at" -eq 1 ] || printf ','
    printf '{"name":"%s %d","amount":%d,%s}' "$prefix" "$at" $((250 * (1 + at * 7 % 13))) "$terms"
    at=$((at + 1))
  done
}

cat > student.json <<END
{
  "need": 30123.45,
  "costs": [
    { "category": "tuition", "amount": 21040 },
    { "category": "housing", "amount": 11310 },
    { "category": "books", "amount": 1185.50 }
  ],
  "awards": [$(awards held 200)],
  "added": [$(awards new 20), { "name": "State", "amount": 1750, "mandatory": true }]
}
END
timeout 60 "$PROGRAM" student.json > out
grep -qxF 'Total aid: $30,000.00 toward a need of $30,123.45' out
[ "$(grep -c '^Adding ' out)" -eq 21 ]
