#!/bin/sh
# Real processes fill one book at the same time. Then corrections are killed as they run.
set -eu

pages=120

# Writes a page. An entry crosses every break, and only page 1 names the year and the place.
transcribe() {
  if [ "$1" = 1 ]; then
    echo "1 | Mar | 1742 | $2 | start$1 ->"
  elif [ "$1" = "$pages" ]; then
    echo "-> | | | | end$1"
  else
    printf -- '-> | | | | end%s\n%s | do | do | do | start%s ->\n' "$1" "$1" "$1"
  fi
}

expect_index() {
  for page in $(seq $((pages - 1))); do
    echo "$page-$((page + 1)) | $page Mar 1742 | $1 | start$page end$((page + 1))"
  done > expected
  printf '\n%s finished, 0 unfinished. No pages missing.\n' $((pages - 1)) >> expected
  "$PROGRAM" index book > actual
  diff expected actual
}

volunteer() {
  while claimed=$("$PROGRAM" claim book --as "$1" 2> "$1.err"); do
    page=$(echo "$claimed" | cut -d' ' -f2)
    transcribe "$page" Oakley | "$PROGRAM" submit book "$page" --as "$1"
  done > "$1.log"
  grep -q 'no free page' "$1.err"
}

"$PROGRAM" init book --pages $pages > /dev/null
workers=
for name in Ann Bob Cy Dot Eve Fay Gus Hal; do
  volunteer $name &
  workers="$workers $!"
done
for worker in $workers; do wait "$worker"; done

# Each page was claimed once, and each join was made once.
[ "$(cat ./*.log | grep -c 'is saved')" = $pages ]
[ "$(cat ./*.log | grep -c '^Joined')" = $((pages - 1)) ]
"$PROGRAM" status book > status
if grep open status; then exit 1; fi
expect_index Oakley

# Wherever the kill lands, the whole index has the place that page 1 has.
for delay in 0.002 0.004 0.008 0.016 0.032; do
  "$PROGRAM" claim book 1 --as Ann > /dev/null
  transcribe 1 "Place$delay" > correction
  timeout -s KILL $delay "$PROGRAM" submit book 1 correction --as Ann > /dev/null || [ $? = 137 ]
  expect_index "$("$PROGRAM" show book 1 | cut -d' ' -f7)"
done
