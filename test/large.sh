#!/bin/sh
# Builds a series as large as the longest epics: 14 books, 3,000 names and some 40,000 facts.
set -eu

awk 'function at(person) { c = int(person * 700 / 3000); return (int(c / 50) + 1) "." (c % 50 + 1) }
BEGIN {
  print "series: The Long One"
  for (book = 1; book <= 14; book++) print "stop " book ".end"
  for (i = 0; i < 3000; i++) {
    print at(i), "meet [Person " i "]: Somebody in the town."
    for (k = 1; k <= 10; k++)
      print at(i), "[Person " int(i * k / 11) "]: Meets [Person " i "] at the old mill."
    # There are 100 families of 30, in which each parent has up to three children.
    parent = i - i % 30 + int((i % 30 - 1) / 3)
    word = parent % 3 == 1 ? "father" : parent % 3 == 2 ? "mother" : "parent"
    if (i % 30) print at(i), "[Person " parent "] is a " word " of [Person " i "]"
    if (i % 30 == 29) print at(i), "[Person " i "] is [Person " int(i / 60) * 30 "]"
    print at(i), "now [Person " int(i / 2) "]: Knows [Person " i "]."
    # In each family, one marriage is ended by a death, and another by a divorce.
    if (i % 30 == 20) {
      print at(i), "[Person " i "] is the wife of [Person " i - 10 "]"
      print at(i + 1), "dead [Person " i - 10 "]"
      print at(i), "#m" i " [Person " i "] is married to [Person " i - 7 "]"
      print at(i + 2), "ended #m" i
    }
  }
  print "1.1 rule [A] is the consort of [B] if [A] is married to [B]"
}' > series.txt

# #wed and #mask are struck out in every guide, and only the last guide contradicts the others.
cat >> series.txt <<END
1.1 #mask [Person 2] is [Person 3]
1.2 wrong #mask
14.50 #alias [Person 2999] is [Person 1470]
14.50 wrong #alias
14.49 #child [Person 2972] is a daughter of [Person 2970]
14.50 wrong #child
1.1 #wed [Person 0] is the wife of [Person 1]
1.2 wrong #wed
14.50 #twin [Person 2972] is the elder twin sister of [Person 2971]
14.50 wrong #twin
END

"$PROGRAM" series.txt guides > out 2> err
line_of() { grep -nF "$1" series.txt | cut -d: -f1; }
cmp err - <<END
series.txt:$(line_of 'wrong #alias'): warning: #alias is marked wrong, but book-14-end still has Person 2999 and Person 1470 as one entry
series.txt:$(line_of 'wrong #child'): warning: #child is marked wrong, but book-14-end still goes by line $(line_of '[Person 2970] is a parent of [Person 2972]')
series.txt:$(line_of 'wrong #twin'): warning: #twin is marked wrong, but book-14-end still works out that Person 2971 is a brother of Person 2972
END
[ "$(ls guides | wc -l)" -eq 15 ]

# 100 of the names are aliases, and a guide has two pages of its own.
[ "$(ls guides/book-14-end | wc -l)" -eq 2902 ]
grep -q 'is a cousin of' guides/book-14-end/person-2974.html
grep -q 'Person 2972</a> is an aunt of' guides/book-14-end/person-2974.html
grep -q 'Person 2973</a> is an aunt or uncle of' guides/book-14-end/person-2974.html

[ "$(grep -c '(dead)' guides/book-14-end/index.html)" -eq 100 ]
grep -q 'Person 1498</a>: Knows .*Person 2997' guides/book-14-end/index.html
widow=guides/book-14-end/person-2990.html
grep -q 'Ended by the death of .*Person 2980' $widow
[ "$(grep -c 'is a parent-in-law of' $widow)" -eq 1 ]
[ "$(grep -c 'is the consort of' $widow)" -eq 0 ]
