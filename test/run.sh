#!/bin/sh
# Builds the example with the real program, rewrites its second book, and compares the guides.
set -eu
umask 022

example=$(dirname "$0")/../example/salt-crown.txt
"$PROGRAM" "$example" first > out 2> err
[ "$(cat out)" = "Wrote 4 guides. Open index.html in first." ]
[ ! -s err ]

# A web server that runs as another user can read the pages.
ls -l first/book-1-end/index.html | grep -q '^-rw-r--r--'

# The courier has an entry, is taken for Odo, and turns out to be Aldous.
[ -f first/book-1-chapter-3/the-grey-courier.html ]
grep -q 'masked rider' first/book-1-end/odo-finch.html
grep -q 'masked rider' first/book-2-chapter-4/aldous-venn.html
grep -q 'is a sibling of' first/book-2-chapter-4/pip.html
grep -q 'Hester Venn</a> is an aunt of' first/book-2-chapter-4/pip.html
grep -q 'back from the flood' first/book-2-chapter-4/index.html
grep -q 'No longer so' first/book-2-chapter-4/mara-venn.html
grep -q 'Odo Finch</a> (dead)' first/book-2-end/index.html
if grep -rE "sibling|Isolde|Not so|No longer|Ended|[Dd]ead|back from|Pilot&#39;s Father" first/book-1-* first/index.html; then
  echo "the first book's guides give away the second"
  exit 1
fi

# In this version Aldous did drown, and there's a namesake for Mara at the top of the file.
{
  echo '2.1 meet [Mara-Venn]: An impostor.'
  echo '2.3 [The Grey Courier] is [Hester Venn]'
  echo 'book 2: Another Title'
  grep -vE '^(2\.|book 2)' "$example" | sed -E 's/ #[a-z-]+//'
} > rewritten.txt
cp -R first second
"$PROGRAM" rewritten.txt second/ > out
diff -r first/book-1-chapter-3 second/book-1-chapter-3
diff -r first/book-1-end second/book-1-end
cmp first/index.html second/index.html
[ -f second/book-2-end/mara-venn_2.html ]
[ ! -e second/book-2-end/queen-isolde.html ]

# A real link or pipe of hers stops the build, and is still there afterward.
for make in 'ln -s ../index.html' mkfifo; do
  $make first/book-1-end/hers.html
  status=0
  "$PROGRAM" "$example" first 2> err || status=$?
  [ "$status" -eq 3 ]
  grep -q 'book-1-end/hers.html' err
  rm first/book-1-end/hers.html
done
