#!/bin/sh
# A book of 1,000 pages and 40,000 entries, where page 1 comes last and every ditto mark needs it.
set -eu

submit() {
  "$PROGRAM" claim book "$1" --as Ann > /dev/null
  "$PROGRAM" submit book "$1" "$2" --as Ann > submitted
}

seq 40 | sed 's/.*/& | do | do | do | John, son of William Smith/' > dittos
{ echo '1 | Mar | 1742 | Oakley | Mary Reed'; tail -n 39 dittos; } > first

"$PROGRAM" init book --pages 1000 > /dev/null
for page in $(seq 2 1000); do submit "$page" dittos; done
"$PROGRAM" index book > awaiting
[ "$(grep -c 'awaits page 1$' awaiting)" = 39960 ]

submit 1 first
[ "$(grep -c 'carrying 40 Mar 1742 | Oakley' submitted)" = 999 ]
"$PROGRAM" index book > index
[ "$(grep -c ' Mar 1742 | Oakley | ' index)" = 40000 ]

# Withdrawing page 1 gives the index from before it came, and it's then joined as a new page.
"$PROGRAM" withdraw book 1 --as Ann > withdrawn
[ "$(grep -c '^Rejoined .* carrying 40 ? ? | ?' withdrawn)" = 998 ]
"$PROGRAM" index book | cmp - awaiting
submit 1 first
grep -q '^Joined pages 1 and 2' submitted

# Page 1 turns out to be lost, and then page 1,000 is found to be in 20,000 scraps.
echo lost > torn
submit 1 torn
[ "$(grep -c 'carrying 40 ? ? | ?' submitted)" = 998 ]
seq 20000 | awk '{ print "-> " $1 " | | 1742 | | son of ->"; print "lost" }' > scraps
submit 1000 scraps
"$PROGRAM" index book > index
[ "$(grep -c '| lost on page 1$' index)" = 39920 ]
grep -qx '0 finished, 59919 partly lost, 1 unfinished. No pages missing. Pages with losses: 1, 1000.' index
"$PROGRAM" losses book > losses
[ "$(wc -l < losses)" = 20001 ]
[ "$(tail -n 1 losses)" = '1000 | 20000 ? 1742 | end' ]

# Pages that nobody has touched cost nothing.
last=9223372036854775807
"$PROGRAM" init huge --pages $last > /dev/null
"$PROGRAM" claim huge $last --as Ann > /dev/null
"$PROGRAM" submit huge $last first --as Ann > /dev/null
"$PROGRAM" index huge | grep -q "Pages missing: 1-$((last - 1))"
"$PROGRAM" claim huge $last --as Ann > /dev/null
"$PROGRAM" submit huge $last torn --as Ann > /dev/null
[ "$("$PROGRAM" losses huge)" = "$last | awaits page $((last - 1)) | end" ]
[ "$("$PROGRAM" withdraw huge $last --as Ann)" = "Page $last is withdrawn." ]
[ "$("$PROGRAM" status huge)" = "Free pages: 1-$last" ]
