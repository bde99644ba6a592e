#!/bin/sh
# A book's files are open to the same people as its folder, whatever a volunteer's umask is.
set -eu

# Takes the folder's mode, the umask, and the mode that the files should have.
check() {
  mkdir -m "$1" "book$1"
  (
    umask "$2"
    "$PROGRAM" init "book$1" --pages 2
    for page in 1 2; do
      "$PROGRAM" claim "book$1" --as Ann
      echo blank | "$PROGRAM" submit "book$1" "$page" --as Ann
    done
  ) > /dev/null
  cd "book$1"
  [ "$(stat -c %a book.json joins/* locks/* pages/* | sort -u)" = "$3" ]
  [ "$(stat -c %a joins locks pages | sort -u)" = "$1" ]
  cd ..
}

check 2770 077 660
check 700 000 600

# A link that someone plants in the shared folder isn't followed.
echo private > secret
rm book2770/pages/1.json
ln -s ../../secret book2770/pages/1.json
code=0
"$PROGRAM" claim book2770 1 --as Ann 2> /dev/null || code=$?
[ "$code" = 3 ]
[ "$(cat secret)" = private ]

# Nor is one in place of a join, and the index is printed all the same.
"$PROGRAM" index book700 > expected
ln -sf ../../secret book700/joins/1.json
"$PROGRAM" index book700 > actual 2> /dev/null
diff expected actual
[ "$(cat secret)" = private ]
