#!/bin/sh
# Times rules about a town, whose conditions could be met in many ways that come to nothing.
set -eu

# 400 people live in the town, and there are ten love triangles.
awk 'BEGIN {
  print "series: S"
  print "1.1 meet [Town]: A city."
  for (i = 0; i < 400; i++) {
    print "1.1 meet [P" i "]: Somebody."
    print "1.1 [P" i "] lives in [Town]"
    if (i % 40 == 2) {
      print "1.1 [P" i "] loves [P" i - 1 "]"
      print "1.1 [P" i - 2 "] loves [P" i - 1 "]"
    }
  }
}' > town.txt

# Each build should take a few seconds at most.
build() {
  timeout 40 "$PROGRAM" series.txt guides > out 2> err || { echo "failed or too slow: $1"; exit 1; }
  [ ! -s err ]
}

# The inferences in a guide, once each.
inferences() {
  cat "guides/$1"/*.html | sed -n 's/<[^>]*>//g; s/\. Why?.*//p' | sort -u
}

{
  cat town.txt
  for book in $(seq 14); do echo "stop $book.end"; done
  echo '1.1 rule [A] is a rival of [B] if [A] lives in [T] and [B] lives in [T] and [C] lives in [T] and [A] loves [C] and [B] loves [C]'
} > series.txt
build "rivals, in 14 guides"
awk 'BEGIN {
  for (i = 0; i < 400; i += 40) print "P" i " is a rival of P" i + 2 "\nP" i + 2 " is a rival of P" i
}' | sort > rivals.txt
for book in $(seq 14); do inferences "book-$book-end" | cmp - rivals.txt; done

# Builds one guide that has a rule for every order of these conditions, and expects each of them to
# give this many inferences.
try_every_order() {
  count=$1
  shift
  printf '%s\n' "$@" | awk '
    function permute(depth, text,    i) {
      if (depth == NR) { print "1.1 rule [A] is match " ++orders " for [B] if " text; return }
      for (i = 1; i <= NR; i++) {
        if (used[i]) continue
        used[i] = 1
        permute(depth + 1, text (depth ? " and " : "") condition[i])
        used[i] = 0
      }
    }
    { condition[NR] = $0 }
    END { permute(0, "") }' > rules.txt
  { cat town.txt rules.txt; echo 'stop 1.end'; } > series.txt
  build "$*"
  inferences book-1-end > found.txt
  [ "$(sed 's/ match [0-9]* / /' found.txt | sort -u | wc -l)" -eq "$count" ]
  [ "$(wc -l < found.txt)" -eq $((count * $(wc -l < rules.txt))) ]
}

# Everyone knows the next person, three people are haunted, and nobody fears anyone.
awk 'BEGIN {
  print "1.1 meet [Ghost]: A ghost."
  for (i = 0; i < 399; i++) print "1.1 [P" i "] knows [P" i + 1 "]"
  for (i = 10; i <= 30; i += 10) print "1.1 [Ghost] haunts [P" i "]"
}' >> town.txt

a='[A] lives in [T]' b='[B] lives in [T]' c='[C] lives in [T]'
try_every_order 20 "$a" "$b" "$c" '[A] loves [C]' '[B] loves [C]'
try_every_order 10 "$a" "$b" "$c" '[A] loves [C]' '[C] knows [B]'
try_every_order 0 "$a" "$b" "$c" '[A] knows [C]' '[B] knows [C]'

# The rare condition is two steps from the town, or has no letter in common with the rest.
try_every_order 6 "$a" "$b" '[G] haunts [A]' '[G] haunts [C]' '[C] knows [B]'
try_every_order 0 "$a" "$b" "$c" '[D] fears [E]'

# No condition is rare, and it's only two together that nobody meets.
try_every_order 0 "$a" "$b" '[C] knows [D]' '[D] knows [C]'

# Once [A] is chosen, there are 160,000 ways to choose [B] and [C], and none to choose [D].
{
  cat town.txt
  for book in $(seq 8); do echo "stop $book.end"; done
  echo "1.1 rule [A] is a rival of [B] if $a and $b and $c and [A] knows [D] and [D] knows [A] and [E] knows [A]"
} > series.txt
build "a rule with a part that nobody meets"
[ -z "$(inferences book-8-end)" ]
