#!/bin/sh
# Runs the lab's batch through an optimized build, since other tests run vector code a lane at a
# time. The digests are those of the untuned controller.
set -e
program=$(mktemp -d)/lab
trap 'rm -r "$(dirname "$program")"' EXIT

stet build bench/lab.stet -o "$program"
cat >"$program.expected" <<END
4036 2012391 2682599 25538742
1453 2024294 8403040 30664391
428 2056089 15557549 48687475
175 1920981 18746655 170931099
4216 1983317 30340826 334344887
1600 2027918 101375749 379883244
565 2038931 238121459 412251928
185 2228303 723346395 1966557805
209 12754425 248829 148793988
177 13391639 1627249 500903290
175 12923130 6606506 1317108602
175 13134900 0 1634787821
END
"$program" >"$program.out"
diff "$program.expected" "$program.out"

expect_one_more_line() {
  "$program" "$1" >"$program.out"
  echo "$2" | cat "$program.expected" - | diff - "$program.out"
}

# Asking after every tick changes no digest. The counts of stuck ticks are those that trying every
# way of steering finds.
expect_one_more_line ask "stuck: [2523, 5338, 9109, 39683, 0, 1243, 815, 465, 0, 0, 0, 125000]"

# Nor does asking for bearings, or showing the plan. The verdicts and lengths are those that a plain
# memory and a plain search give.
expect_one_more_line bearings "bearings: [859067, 176299, 160494, 7176, 296964] 198615089 15820122"
expect_one_more_line plan_and_bearings "bearings: [0, 0, 173103, 0, 1326897] 198615089 180768387"
