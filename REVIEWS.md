# Reviews

## 2027-01-09, at b93c701
One bug: a rule can take minutes because of the order of its conditions. I found no spoiler, broken link or panic, and no loss of data beyond what README.md admits.

### What I tried
- **Text:** a byte-order mark, CRLF, HTML, names in seven scripts, names such as "index" and "Con", web addresses, escaped brackets, and files that are empty, cut short or not UTF-8.
- **Rules that meet:** disguises, merges that are undone, a marriage to one's own alias, remarriage, a second death, words of both kinds, and her rules beside the family rules.
- **1,500 random series.** In each, an early guide had the same bytes with every later line removed, every link led to a page, and a garbled copy never crashed the build.
- **Saving:** links, `.` and `..`, a build inside another, two builds at once, a write that fails, a signal during a build, and a file saved during one.
- **Size:** the 39,000-line series of test/large.sh, transitive rules, and rules about a town of up to 3,000 people.

### Bug: a rule takes minutes, or under a second, by the order of its conditions
The input has 837 lines: 400 people in one town, ten love triangles and 14 stops.

    awk 'BEGIN { print "series: S"; print "1.1 meet [Town]: A city."
      for (s = 1; s <= 14; s++) print "stop " s ".end"
      for (i = 0; i < 400; i++) {
        print "1.1 meet [P" i "]: Somebody."; print "1.1 [P" i "] lives in [Town]"
        if (i % 40 == 2) { print "1.1 [P" i "] loves [P" i-1 "]"; print "1.1 [P" i-2 "] loves [P" i-1 "]" } } }' > s.txt
    echo '1.1 rule [A] is a rival of [B] if [A] lives in [T] and [B] lives in [T] and [C] lives in [T] and [A] loves [C] and [B] loves [C]' >> s.txt
    tmp/main s.txt g

- **The right answer** is 20 inferences in each guide, within seconds. With the two `loves` conditions written first, the same rule gives the same 20 in **0.2 seconds**. Nothing tells her that the order matters, and README.md gives 8 seconds for a far larger series.
- **The program** gave the right inferences after **324 seconds**, and printed nothing meanwhile. One stop takes 1.1 seconds for a town of 150, and 7.4 for one of 300.
- A shorter rule shows it too, more mildly. For 3,000 people, `if [A] lives in [T] and [B] lives in [T] and [A] knows [B]` takes 1.4 seconds for one stop, and 0.2 with `knows` first.

### For the owner to decide
I saw each of these. They're documented or could be wanted, but could hurt.

1. **A file that's saved in the output folder at the end of a build is deleted without a word.** On the large series, I saved notes.txt there 0.1 seconds after the last pages were written. The build succeeded, and the file was gone. README.md warns of this.
2. **Ctrl-C leaves half-written guides beside the output folder,** in the hidden `.partial-tree-of-g` for a folder `g` (56 MB after a second). They stay until the next build, and would be published with the folder above. Neither README.md nor NOTES.md says so.
3. **A page can say the same sentence twice.** Take `[Bo] is the mother of [Cy]`, then `[Al] is the brother of [Bo]`, and `rule [A] is an uncle of [B] if [A] is the brother of [P] and [P] is a parent of [B]`, which she may well have written to get the word before the last ticket. Cy's page lists "Al is an uncle of Cy." twice. With the two facts swapped, it's there once. Rule 11 of NOTES.md (the same inferences appear) asks for both.
4. **Ignoring "a" and "the" can give a false inference.** `[Al] is only a friend of [Bo]` meets the condition `[A] is the only friend of [B]`, and `[Al] is a [King]` meets `[A] is the [B]`. Only family words are guarded against the first.
5. **A guide can contradict itself with no warning.** If `[Dad] is the father of [Bo]` is marked wrong, and her rule concludes "Bo is the son of Dad", there's none, since "son" says more. NOTES.md's example for that rule now misleads: a struck-out "sibling" *is* warned of when a family inference is worded "Al is a brother of Bo".
6. **"Why?" doesn't say why someone is an uncle and not an aunt.** "Al is an uncle of Cy" lists only "Al is a sibling of Bo" and "Bo is a parent of Cy", and not the line that calls him a husband. The ticket asked for the same "Why?".
7. **A divorce takes the natural word away.** If Al was only ever called a husband, `ended` turns "an uncle" back into "an aunt or uncle". It's the second open question in NOTES.md.
8. **An early name can get past the warning.** `1.1 meet [Morgana's Maid]: Fears the courier.` gets none, though Morgana and The Courier are met in 1.2. Nor does "MORGANA" in a note.
9. **`//` cuts a note short with no warning.** "Her log reads 3//4 then more" becomes "Her log reads 3", and the same happens inside a web address.
