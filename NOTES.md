# Notes

## Open questions
- May the order of a rule's conditions change how a page puts the same relationships? It can, so that the pages stay as they were. It decides their order, which argument "Why?" gives, and who comes first in a tie that goes both ways, as in "Al is the twin of Bo" or "Bo is the twin of Al". Rule 13 is read as allowing that.

## Rules that must always hold
1. Changing a fact that's revealed later never changes a byte of an earlier guide, or its file names, or its order.
2. A false belief looks just like a true fact until the chapter that corrects it.
3. Two identities stay separate until the chapter that joins them, and are one entry from then on.
4. An inferred relationship appears only when every fact behind it has been revealed, and is current.
5. A guide is complete: all that has been revealed is in it, and every link leads to a page of that same guide.
6. A build replaces all the guides or none, leaves no page of an older build behind, and never deletes a file of mine, unless I save it in the short gap after the build's second check.
7. Calling someone elder, only or twin never loses an inference, and never makes anyone the eldest, an only child or a twin when I didn't say so. That covers the phrases that README.md lists.
8. A warning never changes a byte of any guide.
9. What has ended stays in the guide, never struck out, and nothing is worked out from it except in-laws after a death.
10. No guide hints at a death, an ending or a description before its chapter, and a faked death looks real until it's corrected.
11. Saying "uncle" for "aunt or uncle", and the like, changes only the word. The same inferences appear, in the same order, with the same "Why?", and the same lines are warned of. Someone who's only worded as an uncle doesn't meet a rule's condition of "is the uncle of".
12. Nobody is called a man or a woman by a guess.
13. The order of a rule's conditions never changes which relationships it infers.

## Other rules
- A mistake anywhere in the file, even in a later book, stops the build and leaves the old guides as they were.
- Names and labels match whatever their case, spacing or kind of apostrophe. A name is shown as its `meet` line spells it, unless the mention has other words.
- A label's letters may have vowel signs and other marks, as in `#मौत`.
- For the warning about an early name, a mark on an emoji or a space is no part of the next word, and a character that can't be seen, such as a variation selector, doesn't hide the name that it's next to.
- Phrases match whatever their case and their "a", "an" or "the", apart from the `is` that merges two names, and "is only a son of" and the like, which say "son" and not "only son". Tense counts, so nothing is inferred from "was the wife of".
- Facts of one chapter keep their order in the file. Of two verdicts on a fact in one chapter, the lower line decides.
- Correcting a `meet` line strikes out its description, and the entry stays.
- An `ended` line on a `meet` line or a merge is a mistake even if another verdict overrules it.
- A `dead` line may end at its name or at its colon. Any other text needs the colon, so `dead [Al].` is a mistake.
- A `now` line that a later one has replaced in the index stays under "What you know".
- "Only wife" and the like are marriages too. One that's marked wrong or ended gets no "Ended by the death of".
- "Ended by the death of" comes after a marriage's verdicts. It's also under a marriage in "Mentioned elsewhere", but not in "Why?" or on the chapter-by-chapter page. Two deaths in one chapter are in the order that the marriage names the spouses.
- Under "No longer so", inferred marriages come after the stated facts, and keep their "Why?". They still count as worked out, for the warning about a marriage that's marked wrong or ended.
- An in-law through a marriage that a death has ended meets the conditions of my rules, and their "Why?" lists the marriage.
- A marriage that a death has ended is still a current line, so it can be the leftover that a warning names.
- What a relationship implies, for a warning, goes by its family words, and not by any rule. If "sibling" is struck out, a leftover line that says "brother" gets a warning, but a rule of mine that concludes "brother" gets none, since it says more.
- A struck-out merge of a name with itself gets no warning, since no other merge is what joins them.
- A relationship that's stated, even in other family words, isn't also listed as inferred.
- A rule's condition is met by any family phrase that implies it, either way round. So "is married to" covers both spouses, and "sibling" covers a twin, but "son" doesn't cover a child, nor "brother" a half-brother.
- "Eldest twin son" meets "twin son" and "son", but not "eldest son", and "older" isn't "elder". A condition of "twin brother" isn't met by "twin" and "brother" in separate facts.
- A relationship that's marked wrong or ended makes nobody a man or a woman, so a divorced man whom I only called a husband is an "aunt or uncle" again. A marriage that a death has ended still counts.
- "Aunt or uncle" and "niece or nephew" are words of neither kind, so they don't cancel a "father" elsewhere.
- A family inference gets the natural word even if one of my rules supplied a step of it. If one of my rules and a family rule both give the same inference, it's worded by the one that its "Why?" shows.
- One shared parent makes two people siblings, so "sibling" covers half-siblings.
- Nobody is inferred to be the parent of a spouse's child, or the sibling of a sibling's sibling.
- The index ignores case, accents, opening punctuation and a leading "The". An alias is listed there, and points to its entry.
- An entry's file is named with its ASCII letters and digits. If two want the same name, the one who's met later gets a number.
- The front page shows the series' title and every stopping point's numbers, but no book's title.
- A build knows its own pages by a checksum in their third line. It refuses to replace a page that has been edited, copied or renamed, or that has no checksum. It removes .DS_Store and Thumbs.db files. It refuses an output folder that holds a symbolic link, or a folder that isn't named just as a guide's is.
- The output folder can't be a symbolic link or `.`. A build that overlaps another waits for it, or fails as busy.
