# Notes

## Rules that must always hold
1. No guide hints at anything before its chapter. Changing a fact that's revealed later never changes a byte of an earlier guide, or its file names, or its order. So a false belief or a faked death looks real until it's corrected.
2. Two identities stay separate until the chapter that merges them, and are one entry from then on.
3. An inferred relationship appears only when every fact behind it has been revealed, and is current. A marriage that a death has ended gives in-laws and nothing else.
4. A guide is complete. All that has been revealed is in it, and what has ended is never struck out. Every link leads to a page of that same guide.
5. A build replaces all the guides or none, leaves no page of an older build behind, and never deletes a file of mine, unless I save it in the short gap after the build's second check.
6. Calling someone elder, only or twin never loses an inference, and never makes anyone the eldest, an only child or a twin when I didn't say so. That covers the phrases that README.md lists.
7. Nobody is called a man or a woman by a guess, and saying "uncle" for "aunt or uncle", and the like, changes only the word. It has no effect on which inferences appear, their order, their "Why?", the conditions that they meet or the lines that are warned of.
8. The order of a rule's conditions never changes which relationships it infers. It may change how a page puts them: their order, the argument that "Why?" gives, and who comes first in a tie that goes both ways.
9. A warning never changes a byte of any guide.

## Other rules

### Reading the file
- A mistake anywhere in the file, even in a later book, stops the build and leaves the old guides as they were.
- Names, labels and phrases match whatever their case, spacing or kind of apostrophe. A label's letters may have vowel signs and other marks, as in `#मौत`.
- Tense counts in a phrase, so nothing is inferred from "was the wife of".
- Facts of one chapter keep their order in the file. Of two verdicts on a fact in one chapter, the lower line decides.
- An `ended` line on a `meet` line or a merge is a mistake even if another verdict overrules it.
- Any text after the name in a `dead` line needs the colon, so `dead [Al].` is a mistake.

### Inferences
- A relationship that's stated, even in other family words, isn't also listed as inferred.
- A rule's condition is met by any family phrase that implies it, either way round. So "is married to" covers both spouses, and "sibling" covers a twin, but "son" doesn't cover a child, nor "brother" a half-brother.
- "Eldest twin son" meets "twin son" and "son", but not "eldest son", and "older" isn't "elder". A condition of "twin brother" isn't met by "twin" and "brother" in separate facts.
- One shared parent makes two people siblings, so "sibling" covers half-siblings. Nobody is inferred to be the parent of a spouse's child, or the sibling of a sibling's sibling.
- A marriage that a death has ended is still a current line. It makes someone a man or a woman, it's listed in an in-law's "Why?", and it can be the leftover line that a warning names. If it's inferred, it still counts as worked out, for a warning.
- "Aunt or uncle" and "niece or nephew" are words of neither kind, so they don't cancel a "father" elsewhere.
- A family inference gets the natural word even if one of my rules supplied a step of it. If one of my rules and a family rule both give the same inference, it's worded by the one that its "Why?" shows.

### Pages
- A name is shown as its `meet` line spells it, unless the mention has other words.
- Correcting a `meet` line strikes out its description, and the entry stays.
- "Ended by the death of" comes after a marriage's verdicts, and never under one that's marked wrong or ended. It's also under a marriage in "Mentioned elsewhere", but not in "Why?" or on the chapter-by-chapter page. Two deaths in one chapter are in the order that the marriage names the spouses.
- Under "No longer so", inferred marriages come after the stated facts, and keep their "Why?".
- The index ignores case, accents, opening punctuation and a leading "The". An alias is listed there, and points to its entry.
- An entry's file is named with its ASCII letters and digits. If two want the same name, the one who's met later gets a number.
- The front page shows the series' title and every stopping point's numbers, but no book's title.

### Warnings
- For an early name, a mark on an emoji or a space is no part of the next word, and a character that can't be seen, such as a variation selector, doesn't hide the name that it's next to.
- What a relationship implies goes by its family words, and not by any rule. If "sibling" is struck out, a leftover line that says "brother" gets a warning, but a rule of mine that concludes "brother" gets none, since it says more.
- A struck-out merge of a name with itself gets no warning, since no other merge is what makes them one.

### Saving
- A build knows its own pages by a checksum in their third line, so it also refuses a page that has been renamed, or that has no checksum.
- The output folder can't be a symbolic link or `.`. A build that overlaps another waits for it, or fails as busy.
