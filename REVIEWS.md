# Reviews

## 2027-01-09, at b93c701
One bug: a rule can take minutes because of the order of its conditions. I found no spoiler, broken link or panic, and no loss of data beyond what README.md admits.

### What I tried
- **Text:** a byte-order mark, CRLF, HTML, names in seven scripts, names such as "index" and "Con", web addresses, escaped brackets, and files that are empty, cut short or not UTF-8.
- **Rules that meet:** disguises, merges that are undone, a marriage to one's own alias, remarriage, a second death, words of both kinds, and her rules beside the family rules.
- **1,500 random series.** In each, an early guide had the same bytes with every later line removed, every link led to a page, and a garbled copy never crashed the build.
- **Saving:** links, `.` and `..`, a build inside another, two builds at once, a write that fails, a signal during a build, and a file saved during one.
- **Size:** the 39,000-line series of test/large.sh, transitive rules, and rules about a town of up to 3,000 people.

### Bug: a rule takes minutes, or under a second, by the order of its conditions
The input has 837 lines: 400 people in one town, ten love triangles and 14 stops.

    awk 'BEGIN { print "series: S"; print "1.1 meet [Town]: A city."
      for (s = 1; s <= 14; s++) print "stop " s ".end"
      for (i = 0; i < 400; i++) {
        print "1.1 meet [P" i "]: Somebody."; print "1.1 [P" i "] lives in [Town]"
        if (i % 40 == 2) { print "1.1 [P" i "] loves [P" i-1 "]"; print "1.1 [P" i-2 "] loves [P" i-1 "]" } } }' > s.txt
    echo '1.1 rule [A] is a rival of [B] if [A] lives in [T] and [B] lives in [T] and [C] lives in [T] and [A] loves [C] and [B] loves [C]' >> s.txt
    tmp/main s.txt g

- **The right answer** is 20 inferences in each guide, within seconds. With the two `loves` conditions written first, the same rule gives the same 20 in **0.2 seconds**. Nothing tells her that the order matters, and README.md gives 8 seconds for a far larger series.
- **The program** gave the right inferences after **324 seconds**, and printed nothing meanwhile. One stop takes 1.1 seconds for a town of 150, and 7.4 for one of 300.
- A shorter rule shows it too, more mildly. For 3,000 people, `if [A] lives in [T] and [B] lives in [T] and [A] knows [B]` takes 1.4 seconds for one stop, and 0.2 with `knows` first.

### For the owner to decide
I saw each of these. They're documented or could be wanted, but could hurt.

1. **A file that's saved in the output folder at the end of a build is deleted without a word.** On the large series, I saved notes.txt there 0.1 seconds after the last pages were written. The build succeeded, and the file was gone. README.md warns of this.
2. **Ctrl-C leaves half-written guides beside the output folder,** in the hidden `.partial-tree-of-g` for a folder `g` (56 MB after a second). They stay until the next build, and would be published with the folder above. Neither README.md nor NOTES.md says so.
3. **A page can say the same sentence twice.** Take `[Bo] is the mother of [Cy]`, then `[Al] is the brother of [Bo]`, and `rule [A] is an uncle of [B] if [A] is the brother of [P] and [P] is a parent of [B]`, which she may well have written to get the word before the last ticket. Cy's page lists "Al is an uncle of Cy." twice. With the two facts swapped, it's there once. Rule 11 of NOTES.md (the same inferences appear) asks for both.
4. **Ignoring "a" and "the" can give a false inference.** `[Al] is only a friend of [Bo]` meets the condition `[A] is the only friend of [B]`, and `[Al] is a [King]` meets `[A] is the [B]`. Only family words are guarded against the first.
5. **A guide can contradict itself with no warning.** If `[Dad] is the father of [Bo]` is marked wrong, and her rule concludes "Bo is the son of Dad", there's none, since "son" says more. NOTES.md's example for that rule now misleads: a struck-out "sibling" *is* warned of when a family inference is worded "Al is a brother of Bo".
6. **"Why?" doesn't say why someone is an uncle and not an aunt.** "Al is an uncle of Cy" lists only "Al is a sibling of Bo" and "Bo is a parent of Cy", and not the line that calls him a husband. The ticket asked for the same "Why?".
7. **A divorce takes the natural word away.** If Al was only ever called a husband, `ended` turns "an uncle" back into "an aunt or uncle". It's the second open question in NOTES.md.
8. **An early name can get past the warning.** `1.1 meet [Morgana's Maid]: Fears the courier.` gets none, though Morgana and The Courier are met in 1.2. Nor does "MORGANA" in a note.
9. **`//` cuts a note short with no warning.** "Her log reads 3//4 then more" becomes "Her log reads 3", and the same happens inside a web address.

## 2027-01-09, a second review, at 3cb3066
One new bug: the warning about an early name goes wrong in Hindi, Bengali and Tamil. The code hasn't changed since the review above, so its bug is still there. I found no wrong inference, panic or lost file.

### What I tried
- **Inferences,** against a model of my own that follows README.md: 1,500 random series with three stops each, and with merges, deaths, verdicts and her rules. All 19,868 inference lines agreed, in their words and their section, and none was missing.
- **The same thing said twice:** a marriage from both sides, and a merge by two routes.
- **Text that resembles a fact:** "a son of the North", "is actually", "half brother", a label at the end of a line, and comments after web addresses.
- **The early-name warning and labels** in six scripts, and the index's order for some 60 awkward names.
- **The output folder:** its mode and group, a trailing slash after a link, odd and long names, a build from inside it, and a series that's piped in. I ran as root, so I didn't try folders that can't be written.
- **Size, in other directions:** 20,000 verdicts, 300 rules, 1,500 merges, a chain of 200 aliases, 100 brothers with 300 sons, 30,000 long notes, and a note with 1,000 links. Each took under 3 seconds.

### Bug: a name in Hindi, Bengali or Tamil can be given away with no warning
Line 4 says "The real killer is Mona", a book before Mona is met. The other name is Meena.

    series: S
    stop 1.end
    1.1 meet [मीना]: एक लड़की।
    1.2 [मीना]: असली कातिल मोना है।
    2.1 meet [मोना]: एक अजनबी।

- **The right answer** is `s.txt:4: warning: this names मोना, who isn't met until 2.1`. README.md promises it for a whole name, and none of its three exceptions applies: Hindi has spaces and no capitals, and neither name is inside the other. The same story in English, with Mina and Mona, gets the warning. So does this one, if मीना is renamed गीता.
- **The program** printed no warning, and the note is in the guide to book 1. The same happens in Bengali with রিনা and রানা, and in Tamil with மாலா and மாலி. Each pair differs only in its vowel signs.
- **It also warns of names that aren't there.** With `2.1 meet [सीता]: x` (Sita), the note `1.1 meet [गीता]: सात दिन बाद लौटी।` ("came back after seven days") gets "this names सीता". It should get no warning.
- **It can name the wrong person.** If line 4's subject is गीता, and `3.1 meet [मीना]: x` is above Mona's line, it says "this names मीना, who isn't met until 2.1". The note names मोना, and मीना is met in 3.1.

### For the owner to decide
I saw each of these too. They're documented or could be wanted, but could hurt.

1. **A divorce is missed if the marriage was written from both sides.** Take `#m [Al] is the husband of [Bo]`, `[Bo] is the wife of [Al]` and `ended #m`. Each page has the marriage under both "Relationships" and "No longer so", the in-laws stay, and there's no warning. She now has a reason to write both lines, since that makes one a man and the other a woman.
2. **A struck-out merge can leave the two merged, with no warning.** After `[Courier] is [Ghost]`, `[Ghost] is [Al]`, `#c [Courier] is [Al]` and `wrong #c: They are two men.`, the index still says "Courier: see Al". The warning about contradictions only covers relationships.
3. **A widow's own death is said to have ended her first marriage.** Linton dies in 1.3, and Cathy remarries and dies in 1.40. `[Cathy] is the wife of [Linton]` then has "Ended by the death of Cathy", above "Ended by the death of Linton". NOTES.md asks for both.
4. **A figure of speech makes relatives.** With `[Sam] is a son of [North]`, the same for Ned, and `[Ned] is the father of [Robb]`, the guide says "Sam is an uncle of Robb" and "North is a grandparent of Robb". She can only avoid it by other words, or a note.
5. **More early names get past the warning than README.md lists:** one with an ending ("Morganas Schwester", "Боится Ивана" for Иван, and Korean's "철수는" for 철수), "The Warden" once a separate Warden has been met, and "Morgana" when she's met later as `[Morgana|The Stranger]`.
6. **A near miss infers nothing, and says nothing.** That goes for "half brother" with a space or a non-breaking hyphen, a misspelled condition in a rule, and `[Al] is actually [Bo]`, which doesn't merge them. A fact that's mistyped as 11.2, after the last stop, is in no guide.
7. **A rebuild opens up a guide that she has made private.** After `chmod -R go-rwx g/book-2-end`, say for a book that isn't out yet, the next build makes it readable by all. Mode 700 on `g` itself is kept. An empty `g` that another group may write to is refused, with just "access is denied".
8. **A label can't be an ordinary Hindi word.** `#मौत` is refused with "a label is # and then letters, digits, hyphens or apostrophes".
