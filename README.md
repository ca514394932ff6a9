# Companion

Builds a spoiler-free reader's guide for each stopping point in a series of novels. You record each fact with the chapter that reveals it. Every guide then has the entries, merged identities, corrections, endings, deaths and inferred relationships that a reader knows by that point, and no others.

    stet build
    tmp/main example/salt-crown.txt tmp/guides

Open tmp/guides/index.html to choose a stopping point. Each guide is a folder of HTML, such as book-2-chapter-4/, with an index, a page for each entry and a chapter-by-chapter page. It links to nothing outside itself, so you can publish it alone.

Each build replaces the whole output folder, and refuses one that holds a file, a link or a folder that no build wrote, or a page that you've edited. Don't save anything there while a build is running. The exit code is 1 for mistakes in the series, which are listed by line, 2 if it can't be read or the command line is wrong, and 3 if the guides can't be saved.

## The series file
It's UTF-8 text with one fact on each line, in any order. `2.4` means book 2, chapter 4.

    series: The Salt Crown
    book 1: The Drowned Bell
    stop 1.3
    stop 2.end

    1.1 meet [Mara]: A ferry pilot.
    1.1 meet [Aldous]: Once kept the harbor bell.
    1.1 [Aldous] is the father of [Mara]
    1.1 #drowned [Aldous]: Drowned in the flood.   // a false belief
    1.2 meet [The Courier]: Pays [Mara|the pilot] in old coins.
    1.3 meet [Pip]: A stowaway.
    1.8 [The Courier] is the father of [Pip]
    2.4 [The Courier] is [Aldous]                  // so Mara and Pip are siblings
    2.4 wrong #drowned: He swam for the far bank.
    2.4 now [Aldous]: Back from the flood.
    2.7 rule [A] is the heir of [B] if [A] is a child of [B]

| Write | To |
|-|-|
| `stop 2.4` or `stop 2.end` | get a guide for readers who have finished that chapter or that book |
| `book 2: Title` | name a book. Guides to earlier books don't show it |
| `meet [Name]: text` | start an entry. Using the name in an earlier chapter is a mistake |
| `[Name]: text` | add a note. A `[Name]` or `[Name\|other words]` in any text is a link |
| `dead [Name]: text` | add a note that starts "Dead.", with or without the colon and text. The index marks an entry "(dead)" while any of its names has a current `dead` line, so `wrong` undoes a faked death, and `ended` is a resurrection |
| `now [Name]: text` | add a note that also replaces the entry's description in the index. The latest current one under any of its names wins, and within a chapter the lower line |
| `[Alias] is [Name]` | merge two entries under the second name. `is really` works too |
| `[Name] any other words [Name]` | state a relationship |
| `#label` before any fact | let a later chapter correct it or end it |
| `wrong #label: text` | strike the fact out, and undo the merge or the inferences that rested on it |
| `ended #label: text` | say that it was true, and is over. It moves to "No longer so", and nothing is inferred from it. A `meet` line or a merge can't end |
| `right #label: text` | restore it. The latest of the three verdicts decides, and a fact is *current* unless that's `wrong` or `ended` |
| `rule [A] words [B] if … and …` | infer relationships of your own. Different letters stand for different people |

`dead` and `now` lines take labels and links as notes do. `//` starts a comment, except straight after `http:` or `https:`, so one further along a web address does too, and `https://a.example/b//c` is cut short. `\[` and `\]` are plain brackets. Comments and labels never reach a guide. For two people with one name, write `meet [second Tom|Tom]: …`, and readers will only see "Tom".

A rule's conditions may come in any order, which changes neither the relationships that it infers nor, by much, how long it takes. The time goes by how many ways there are to meet them all, so `[B] lives in [T] and [C] lives in [T]` is slow in a large town if nothing else narrows down [B] and [C].

Siblings, grandparents, aunts and uncles, cousins and in-laws are inferred without any rule, from phrases of the form `is the mother of`, `is a son of`, `is the sister of`, `is the husband of` and `is married to`. Each inference lists the facts behind it. The family words are parent, father, mother, child, son, daughter, sibling, brother, sister, twin, spouse, husband, wife, aunt, uncle, niece, nephew and cousin. There are also grand- forms of the parent and child words, half- forms of sibling, brother and sister, and -in-law forms such as mother-in-law, son-in-law and sister-in-law. Nothing is inferred from other words, such as `foster father`, `half-aunt` or `stepson`, without a rule of yours.

One of elder, older, eldest, oldest, younger, youngest, big, little or only may come before a family word, and the phrase says all that it would without it. `twin brother` and `twin sister` say both twin and brother or sister, and `twin son` and `twin daughter` say just son or daughter. One of the nine words may come before those too, and `twin` counts before no other family word. A rule's condition that has one of the nine is met only by that same phrase, that way round, so `eldest son` meets `son`, and `son` doesn't meet `eldest son`. Pages keep your wording.

An inference uses the natural word for whoever comes first in it: brother or sister, grandfather or grandmother, uncle or aunt, father-in-law or mother-in-law, and brother-in-law or sister-in-law. Someone is a man if a relationship that you wrote starts with any of his names and has father, son, brother, husband, uncle or nephew, in any of the forms above. For a woman, it's mother, daughter, sister, wife, aunt or niece. Each guide goes by the lines and merges that it has revealed and that are current, so a later "sister" can't give away a disguise. With words of both kinds, or of neither, it says "sibling", "aunt or uncle" and so on. Only the word changes, so someone who's just worded as an uncle doesn't meet a condition of `is the uncle of`. What your own rules conclude keeps your wording, and makes nobody a man or a woman.

A marriage (spouse, husband, wife or `is married to`), whether current or inferred, is over while either spouse is dead. It moves to "No longer so" on both pages, above "Ended by the death of Linton." If both are dead, it names only the one whose death has the earlier chapter, or both if the chapters are the same. That follows the order of the telling, so a flashback can mislead it. The marriage meets no condition in your rules, but still makes in-laws, who do. A death ends nothing else.

## Warnings
Warnings go to standard error in the order of their lines, and the build still succeeds.

- **An early name.** The program can't understand your prose. It warns if a note has someone's whole name, with the same capitals, before they're met, but any other hint is yours to catch. Words that differ in a vowel sign or another mark are different words, in any script. It misses a name in other capitals ("the courier"), one inside the name of an entry that's met earlier (`meet [Morgana's Maid]`), and one in a script that has no spaces.
- **`is the` or `is really the`.** `[Aldous] is the [Courier]` is a relationship, since a title can pass between people. Each such fact gets a warning with the line that would merge the two, here `[Aldous] is [Courier|the Courier]`. `is a` and rules get none.
- **A guide that contradicts itself.** The guide is left as it is, since only you know which is right. Each `wrong` or `ended` line gets one warning at most, which names the first guide where it's the deciding verdict and one of these happens.
  - *A leftover line.* You end `[Al] is the husband of [Bo]`, and forget `[Bo] is the wife of [Al]`. You're warned if another relationship of yours is current, comes from an earlier chapter than the verdict, and says or implies something that the struck-out or ended one says or implies. That's under any merged name, and for a family tie from either side. The warning names the first such line in reading order. A line from the verdict's chapter or later is taken for your correction, or a remarriage.
  - *An inference.* If there's no such line, you're warned if the guide works out something that the struck-out or ended relationship says or implies. The warning gives the first such inference, in that guide's words.
  - *Two names that stay merged.* You're warned if a merge is marked wrong, and other merges of any chapter still join its two names.

## What's proved and what's tested
These are proved of every guide. The proofs start once your file has been read, and most of them end at what's picked for a page. Reading the file, putting its facts in reading order, and printing them in pages and warnings are only tested.
- **No spoilers.** Adding, removing or changing later facts, later verdicts or later books' titles changes no byte, file name or order in an earlier guide. So a false belief or a faked death looks like a true fact until it's corrected.
- **Beliefs.** A guide is made from all the facts up to its stop, and no others. Each is current unless the latest chapter so far to rule on it says that it's wrong or has ended. Verdicts that disagree within one chapter are only tested.
- **Identities.** Two names share an entry just when a chain of current merges leads from one to the other. Which name the entry goes under is only tested.
- **Deaths and descriptions.** An entry counts as dead just when one of its names has a current `dead` line, and the earliest chapter with such a line dates the death. The deaths that are picked as ending a marriage are just those of the spouse who died in the earlier chapter, or of both if it's the same one. The `now` line that's picked for an entry is the last current one under any of its names.
- **Pages and links.** Each entry has one page, with a file name of its own. The page is made from all the facts that mention one of the entry's names, and a `[Name]` links to its entry's page. Finding the names in a fact is only tested.
- **Inferences.** The reasons for an inference are all revealed and current, and it follows from them alone, counting the rules and merges among them. A marriage in which a spouse is dead never meets a condition of yours. The search for people who meet a rule isn't proved: each answer that's used is checked on every build, and a wrong one would stop it. That no inference is missed is only tested.
- **Men and women.** Someone counts as a man just when a current relationship that starts with one of his names calls him a man, and none calls him a woman, and likewise for a woman. An inference is only reworded if it's a family one, and whoever comes first in it counts as one or the other. The new word meets no more of your conditions than the old. That the word is then changed, and to the right one, is only tested.

"Follows" (defined in src/entailment.stet) doesn't cover being a man or a woman: the line that makes Al an uncle and not an aunt may not be among the reasons. It also takes three things for granted:
- Separate entries are different people.
- The program has the family words and rules right, including which phrases are marriages, and which call someone a man or a woman. That's only tested.
- Phrases that differ only in "a", "an" or "the" mean the same, so `is only a friend of` meets a condition of `is the only friend of`. Family words are spared that: `is only a son of` makes nobody an only son.

Proved of saving:
- The output folder is checked before the guides are made, and again afterward, and it's only replaced if both checks pass. A check fails if it sees a symbolic link, a pipe, or a folder that isn't named like a guide's. Saving the guides is the only part of the program that writes or deletes a file.

Checked on every build, by code that's only tested:
- That the output folder, at any depth, holds no file that a build didn't write, and no page that has been copied or edited. The exceptions are .DS_Store and Thumbs.db, which are deleted. A file that's saved there after the second check, in the last seconds of a build, would still be lost.

Only tested:
- Reading the file, that editing its later lines changes no earlier guide, and that a file which is accepted never makes a build crash.
- Each family word, against a separate dictionary, and which family phrases imply which. That covers every phrase with `twin` or one of the nine words: it loses no inference, and makes nobody else the eldest, an only child or a twin.
- That the inferences are all those that the rules give. Made-up stories, with several books, any family word, endings, deaths and rules of up to three conditions, are compared with a slow model, which also gives each inference's words.
- That the order of a rule's conditions doesn't change what it infers, and that the search gives the arguments that a plain one does, in the same order, for made-up rules of up to six conditions. Six rules about a town of 400 are timed in every order.
- That each guide shows all that was revealed, and that its links lead to its own pages. For those stories, every line of every entry and of the chapter-by-chapter page, and every line of the index, is compared with a model. That covers what moves to "No longer so", and that it isn't struck out.
- The warnings, that they change no guide, and that the line which one suggests merges the two names. Early names are tried with every mark that can be seen, and in made-up notes in eight scripts. Those about contradictions are compared with a model, on made-up stories.
- That each guide is saved in its own folder, and that a build is all or nothing through a crash, a power cut or a second build.

A series with 3,000 names and 36,000 facts takes about 8 seconds for 70 stopping points, and 75 for all of its 700 chapters, in 140 MB of memory. Those 700 guides fill 16 GB, and replacing them takes twice as long, in 440 MB. If a relationship is marked wrong or ended, looking for contradictions adds about a quarter, and for a merge alone about a tenth. Another 3,400 lines of descriptions, marriages, deaths and endings add about a tenth.
