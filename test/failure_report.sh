#!/bin/sh
# Runs tests that fail in `assert_matches`, and looks at what the test runner prints for them. The
# runner cuts a long message short, which a test can't see from inside.
#
# However large the diagram is, the report has to name the difference. If the lane's rows are short
# enough to read, it has to draw the actual one too.
set -eu
mkdir -p tmp
scratch=$(mktemp -d tmp/failure_report.XXXXXX)
trap 'rm -rf "$scratch"' EXIT

cat > "$scratch/failing.tests" <<'END'
import ../../timeline { Event, Hold, Lane, Legend }

type Fault = lost | extra | off_ruler | no_letter | new_lane

// The fault is in the last lane, whose name is the tag.
fn fail_with(fault: Fault, tag: Str, lane_count: Size, repeats: Size) {
  names = List.filled_by(lane_count, at => if at == lane_count - 1 { tag } else { "r{at}" })
  rows = names.map(name => "{name.pad_end(6)} | {"a--b".repeat(repeats)}\n")
  diagram = timeline.parse<Int, Int>("1      | 0\n" + rows.join(""), Legend([('a', 1), ('b', 2)]))
  var actual = copy diagram.lanes
  edit events = actual[lane_count - 1].events
  match fault {
    :lost => _ = events.remove(0)
    :extra => events.push(Event { at: 1, value: 2 })
    :off_ruler => events.push(Event { at: -1, value: 2 })
    :no_letter => events.push(Event { at: -1, value: 3 })
    :new_lane => actual.push(Lane { name: "{tag}+", events: [Event { at: 1, value: 2 }] })
  }

  diagram.assert_matches(actual)
}

test "runaway" {
  legend = Legend<Text>.new([('a', "A"), ('b', "B")])
  holds = List.filled_by(20_000, at => Hold<Duration, Text> {
    from: at * 2ms,
    until: none,
    value: ["A", "B"][at % 2],
  })

  diagram = timeline.parse<Duration, Text>("1ms | 0\nclk = a=b=a=b=-", legend)
  diagram.assert_matches([Lane { name: "clk", holds }])
}

END

cat > "$scratch/wanted" <<'END'
# clk: missing A held over [0s, 2ms)
clk = a=b=a=b=-
END

# Adds a test, and the texts that its report has to have. Each test has a tag of its own.
count=0
add_test() {
  fault=$1 note=$2 row=$3
  count=$((count + 1))
  tag=$(printf 't%04d' "$count")
  echo "test \"$tag\" { fail_with(:$fault, \"$tag\", $lanes, $repeats) }" >> "$scratch/failing.tests"
  echo "$tag$note" >> "$scratch/wanted"
  if [ -n "$row" ] && [ "$repeats" -le 100 ]; then echo "$tag$row" >> "$scratch/wanted"; fi
}

# Ten lanes of 80 columns just fit, and eleven don't.
for lanes in 1 10 11 12 300; do
  for repeats in 1 20 100 1000; do
    add_test lost ": missing 1 at 0" "  | ---b"
    add_test extra ": unexpected 2 at 1" "  | ab-b"
    add_test off_ruler ": unexpected 2 at -1" " | ba--b"
    add_test no_letter ": can't draw 3 at -1" ""
    add_test new_lane "+: unexpected 2 at 1" "+ | -b--"
  done
done

# Without -v the runner leaves out some of the failures. Each is cut short in the same way with it.
stet test -v "$scratch/failing.tests" > "$scratch/report" 2>&1 || true

status=0
while IFS= read -r text; do
  if ! grep -qF "$text" "$scratch/report"; then
    echo "the report doesn't have: $text"
    status=1
  fi
done < "$scratch/wanted"

if [ "$status" != 0 ]; then tail -n 3 "$scratch/report"; fi
exit "$status"
