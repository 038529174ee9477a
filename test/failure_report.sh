#!/bin/sh
# Runs tests that fail in `assert_matches`, and looks at what the test runner prints for them. The
# runner cuts a long message short, which a test can't see from inside.
set -eu
mkdir -p tmp
scratch=$(mktemp -d tmp/failure_report.XXXXXX)
trap 'rm -rf "$scratch"' EXIT

cat > "$scratch/failing.tests" <<'END'
import ../../timeline { Legend }

test "the last of twelve rooms has lost an event" {
  rooms = List.filled_by(12, at => "room{at.zero_pad(2)} | {"a--b".repeat(20)}\n")
  diagram = timeline.parse<Int, Int>("1      | 0\n" + rooms.join(""), Legend([('a', 1), ('b', 2)]))
  var actual = copy diagram.lanes
  _ = actual[11].events.pop()
  diagram.assert_matches(actual)
}
END

if stet test "$scratch/failing.tests" > "$scratch/report" 2>&1; then
  echo "the test was meant to fail"
  exit 1
fi

if ! grep -qF 'room11: missing 2 at 79' "$scratch/report"; then
  echo "the report doesn't say what differs:"
  cat "$scratch/report"
  exit 1
fi
