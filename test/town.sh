#!/bin/sh
# Times rules about a town, whose conditions could be met in many ways that come to nothing.
set -eu

# 400 people live in the town, and there are ten love triangles.
awk 'BEGIN {
  print "series: S"
  print "1.1 meet [Town]: A city."
  for (i = 0; i < 400; i++) {
    print "1.1 meet [P" i "]: Somebody."
    print "1.1 [P" i "] lives in [Town]"
    if (i % 40 == 2) {
      print "1.1 [P" i "] loves [P" i - 1 "]"
      print "1.1 [P" i - 2 "] loves [P" i - 1 "]"
    }
  }
}' > town.txt

# Each build should take a few seconds at most.
build() {
  timeout 40 "$PROGRAM" series.txt guides > out 2> err || { echo "failed or too slow: $1"; exit 1; }
  [ ! -s err ]
}

# The inferences in a guide, once each.
inferences() {
  cat "guides/$1"/*.html | sed -n 's/<[^>]*>//g; s/\. Why?.*//p' | sort -u
}

{
  cat town.txt
  for book in $(seq 14); do echo "stop $book.end"; done
  echo '1.1 rule [A] is a rival of [B] if [A] lives in [T] and [B] lives in [T] and [C] lives in [T] and [A] loves [C] and [B] loves [C]'
} > series.txt
build "rivals, in 14 guides"
awk 'BEGIN {
  for (i = 0; i < 400; i += 40) print "P" i " is a rival of P" i + 2 "\nP" i + 2 " is a rival of P" i
}' | sort > rivals.txt
for book in $(seq 14); do inferences "book-$book-end" | cmp - rivals.txt; done
