# Companion

Companion builds a guide to the characters in a series of novels, which a reader can safely open halfway through. You record each fact with the chapter that reveals it, and choose some stopping points. For each one, the program writes a set of linked web pages with all that a reader knows by then, and nothing more.

## An example
This is example/ferry.txt. `2.4` means book 2, chapter 4, and each `stop` line asks for a guide.

    series: The Ferry
    stop 1.3
    stop 2.end

    1.1 meet [Mara]: A ferry pilot.
    1.1 meet [Aldous]: Once kept the harbor bell.
    1.1 [Aldous] is the father of [Mara]
    1.1 #drowned dead [Aldous]: Drowned in the flood.
    1.2 meet [The Courier]: A masked rider.
    1.3 meet [Pip]: A stowaway.
    1.3 [The Courier] is the father of [Pip]
    2.4 [The Courier] is [Aldous]
    2.4 wrong #drowned: He swam for the far bank.

Build the program, and give it that file and a folder for the guides:

    stet build
    tmp/main example/ferry.txt tmp/guides

It prints:

    Wrote 2 guides. Open index.html in tmp/guides.

That page lets a reader choose a stopping point. Someone who has finished book 1, chapter 3, sees this index:

    A
    Aldous (dead): Once kept the harbor bell.
    C
    The Courier: A masked rider.
    M
    Mara: A ferry pilot.
    P
    Pip: A stowaway.

At the end of book 2, Aldous is alive, and The Courier's entry has become part of his:

    A
    Aldous: Once kept the harbor bell.
    C
    The Courier: see Aldous
    M
    Mara: A ferry pilot.
    P
    Pip: A stowaway.

Mara's page and Pip's now also have something that you never wrote. "Why?" opens to show the facts behind it:

    What you can work out
    Mara is a sibling of Pip. Why?
      Aldous is the father of Mara. Book 1, chapter 1
      The Courier is the father of Pip. Book 1, chapter 3
      The Courier is Aldous. Book 2, chapter 4

example/salt-crown.txt is a longer example, with rules, endings and comments.

## What you can rely on
It's proved that once your file has been read, no later fact changes an earlier guide. It's also proved that names share an entry just when the merges so far say so, and that each inference follows from facts that have been revealed. Reading the file, the wording of the pages, the warnings and finding every inference are only tested. The program can't understand your prose, so a hint in an early note is yours to catch. [What's proved and what's tested](#whats-proved-and-whats-tested) has the details.

## The guides
Each guide is a folder of HTML, such as book-2-chapter-4/. It has an index, a page for each entry and a chapter-by-chapter page. It links to nothing outside itself, so you can publish it alone.

Each build replaces the whole output folder. So it refuses a folder that holds a file, a link or a folder that no build wrote, or a page that you've edited. Don't save anything there while a build is running.

The exit code is 1 if the series has mistakes, which are listed by line. It's 2 if the series can't be read or the command line is wrong, and 3 if the guides can't be saved.

## The series file
The file is UTF-8 text with one fact on each line, in any order. It needs a `series:` line and at least one `stop`. Every line but those and `book` starts with the chapter that reveals it.

| Write | To |
|-|-|
| `stop 2.4` or `stop 2.end` | get a guide for readers who have finished that chapter or that book |
| `book 2: Title` | name a book. Guides to earlier books don't show it |
| `meet [Name]: text` | start an entry. Using the name in an earlier chapter is a mistake |
| `[Name]: text` | add a note. A `[Name]` or `[Name\|other words]` in any text is a link |
| `dead [Name]: text` | add a note that starts "Dead.", with or without the colon and text. The index marks an entry "(dead)" while any of its names has a current `dead` line, so `wrong` undoes a faked death, and `ended` is a resurrection |
| `now [Name]: text` | add a note that also replaces the entry's description in the index. The latest current one under any of its names wins, and within a chapter the lower line |
| `[Alias] is [Name]` | merge two entries under the second name. `is really` works too |
| `[Name] any other words [Name]` | state a relationship |
| `#label` before any fact | let a later chapter correct it or end it |
| `wrong #label: text` | strike the fact out, and undo the merge or the inferences that rested on it |
| `ended #label: text` | say that it was true, and is over. It moves to "No longer so", and nothing is inferred from it. A `meet` line or a merge can't end |
| `right #label: text` | restore it. The latest of the three verdicts decides, and a fact is *current* unless that's `wrong` or `ended` |
| `rule [A] words [B] if … and …` | infer relationships of your own. Different letters stand for different people |

`dead` and `now` lines take labels and links as notes do. For two people with one name, write `meet [second Tom|Tom]: …`, and readers will only see "Tom". Write `\[` and `\]` for plain brackets.

`//` starts a comment, except straight after `http:` or `https:`. One further along a web address does start a comment, so `https://a.example/b//c` is cut short. Comments and labels never reach a guide.

## Inferences
Each inference lists the facts behind it.

### Family
Siblings, grandparents, aunts and uncles, cousins and in-laws are inferred without any rule, from phrases such as `is the mother of`, `is a son of` and `is married to`.

The family words are parent, father, mother, child, son, daughter, sibling, brother, sister, twin, spouse, husband, wife, aunt, uncle, niece, nephew and cousin. There are also grand- forms of the parent and child words, half- forms of sibling, brother and sister, and -in-law forms such as mother-in-law, son-in-law and sister-in-law. Nothing is inferred from other words, such as `foster father`, `half-aunt` or `stepson`, without a rule of yours.

One of elder, older, eldest, oldest, younger, youngest, big, little or only may come before a family word, and the phrase says all that it would without it. `twin brother` and `twin sister` say both twin and brother or sister, and `twin son` and `twin daughter` say just son or daughter. One of the nine words may come before those too, and `twin` counts before no other family word.

A rule's condition that has one of the nine is met only by that same phrase, that way round, so `eldest son` meets `son`, and `son` doesn't meet `eldest son`. Pages keep your wording.

### Your own rules
A rule is revealed in a chapter, as any other fact is:

    2.7 rule [A] is the heir of [B] if [A] is a child of [B]

Phrases that differ only in "a", "an" or "the" mean the same, so `is only a friend of` meets a condition of `is the only friend of`. There are two exceptions. `is only a` before a family word keeps its meaning, so `is only a son of` makes nobody an only son. And `is` only merges two names if no article follows it.

A rule's conditions may come in any order, which changes neither the relationships that it infers nor, by much, how long it takes. It may change how a page puts those relationships. The time goes by how many ways there are to meet all the conditions, so `[B] lives in [T] and [C] lives in [T]` is slow in a large town if nothing else narrows down [B] and [C].

### Men and women
An inference uses the natural word for whoever comes first in it: brother or sister, grandfather or grandmother, uncle or aunt, father-in-law or mother-in-law, and brother-in-law or sister-in-law. Someone is a man if a relationship that you wrote starts with any of his names and has father, son, brother, husband, uncle or nephew, in any of the forms above. For a woman, it's mother, daughter, sister, wife, aunt or niece.

Each guide goes by the lines and merges that it has revealed and that are current, so a later "sister" can't give away a disguise. With words of both kinds, or of neither, it says "sibling", "aunt or uncle" and so on. Only the word changes, so someone who's just worded as an uncle doesn't meet a condition of `is the uncle of`. What your own rules conclude keeps your wording, and makes nobody a man or a woman.

### Marriages and deaths
A marriage (spouse, husband, wife or `is married to`), whether current or inferred, is over while either spouse is dead. It moves to "No longer so" on both pages, above "Ended by the death of Linton." If both are dead, it names only the one whose death has the earlier chapter, or both if the chapters are the same. That follows the order of the telling, so a flashback can mislead it. The marriage meets no condition in your rules, but still makes in-laws, who do. A death ends nothing else.

## Warnings
Warnings go to standard error in the order of their lines, and the build still succeeds.

- **An early name.** You're warned if a note has someone's whole name, with the same capitals, before they're met. Words that differ in a vowel sign or another mark are different words, in any script.
- **`is the` or `is really the`.** `[Aldous] is the [Courier]` is a relationship, since a title can pass between people. Each such fact gets a warning with the line that would merge the two, here `[Aldous] is [Courier|the Courier]`. `is a` and rules get none.
- **A guide that contradicts itself.** The guide is left as it is, since only you know which is right. Each `wrong` or `ended` line gets one warning at most, which names the first guide where it's the deciding verdict and one of these happens.
  - *A leftover line.* You end `[Al] is the husband of [Bo]`, and forget `[Bo] is the wife of [Al]`. You're warned if another relationship of yours is current, comes from an earlier chapter than the verdict, and says or implies something that the struck-out or ended one says or implies. That's under any merged name, and for a family tie from either side. The warning names the first such line in reading order. A line from the verdict's chapter or later is taken for your correction, or a remarriage.
  - *An inference.* If there's no such line, you're warned if the guide works out something that the struck-out or ended relationship says or implies. The warning gives the first such inference, in that guide's words.
  - *Two names that stay merged.* You're warned if a merge is marked wrong, and other merges of any chapter still make its two names one person.

## Limits
- A rebuild can undo a `chmod` on a guide's folder. Ctrl-C can leave hidden, half-written guides beside the output folder until the next build.
- The early-name warning misses a name in other capitals ("the courier"), with an ending ("Vivians"), in a script that has no spaces, or inside the name of an entry that's met earlier (`meet [Morgana's Maid]`). It also misses "The Warden" once a Warden is met, and Vivian if she's met as `[Vivian|The Stranger]`. If "The Warden" and "Warden" are both still to be met, it can give one's name with the other's chapter.
- There's no warning for "half brother" with a space, which infers nothing, for `is actually`, which merges nothing, or for a fact after the last stop, which is in no guide.
- A figure of speech is taken literally, so "a son of [North]" makes relatives.
- A page can say a sentence twice if one of your rules repeats a family rule.

## What's proved and what's tested

### Proved
The proofs start once your file has been read, and most of them end at what's picked for a page. They hold for every guide.
- **No spoilers.** Adding, removing or changing later facts, later verdicts or later books' titles changes no byte, file name or order in an earlier guide. So a false belief or a faked death looks like a true fact until it's corrected.
- **Beliefs.** A guide is made from all the facts up to its stop, and no others. Each is current unless the latest chapter so far to rule on it says that it's wrong or has ended. Verdicts that disagree within one chapter are only tested.
- **Merges.** Two names share an entry just when a chain of current merges leads from one to the other. Which name the entry goes under is only tested.
- **Deaths and descriptions.** An entry counts as dead just when one of its names has a current `dead` line, and the earliest chapter with such a line dates the death. The deaths that are picked as ending a marriage are just those of the spouse who died in the earlier chapter, or of both if it's the same one. The `now` line that's picked for an entry is the last current one under any of its names.
- **Pages and links.** Each entry has one page, with a file name of its own. The page is made from all the facts that mention one of the entry's names, and a `[Name]` links to its entry's page. Finding the names in a fact is only tested.
- **Inferences.** The reasons for an inference are all revealed and current, and it follows from them alone, counting the rules and merges among them. A marriage in which a spouse is dead never meets a condition of yours. The search for people who meet a rule isn't proved: each answer that's used is checked on every build, and a wrong one would stop it. That no inference is missed is only tested.
- **Men and women.** Someone counts as a man just when a current relationship that starts with one of his names calls him a man, and none calls him a woman, and likewise for a woman. An inference is only reworded if it's a family one, and whoever comes first in it counts as one or the other. The new word meets no more of your conditions than the old. That the word is then changed, and to the right one, is only tested.
- **Saving.** The output folder is checked before the guides are made, and again afterward, and it's only replaced if both checks pass. A check fails if it sees a symbolic link, a pipe, or a folder that isn't named like a guide's. Saving the guides is the only part of the program that writes or deletes a file.

What it means for an inference to follow is defined in src/entailment.stet. It doesn't cover being a man or a woman, so the line that makes Al an uncle and not an aunt may not be among the reasons. It also takes three things for granted:
- Separate entries are different people.
- The program has the family words and rules right, including which phrases are marriages, and which call someone a man or a woman. That's only tested.
- Phrases that differ only in "a", "an" or "the" mean the same, as [Your own rules](#your-own-rules) says.

### Checked on every build
Code that's only tested checks that the output folder, at any depth, holds no file that a build didn't write, and no page that has been copied or edited. The exceptions are .DS_Store and Thumbs.db, which are deleted. A file that's saved there after the second check, in the last seconds of a build, would still be lost.

### Only tested
- **Reading the file.** Tests check how it's read and put in reading order, that editing its later lines changes no earlier guide, and that a file which is accepted never makes a build crash.
- **Family words.** Each is compared with a separate dictionary, and so is which family phrases imply which. Every phrase with `twin` or one of the nine words is shown to lose no inference, and to make nobody else the eldest, an only child or a twin.
- **Missing no inference.** Made-up stories are compared with a slow model, which also gives each inference's words. They have several books, any family word, endings, deaths and rules of up to three conditions.
- **The order of a rule's conditions.** For made-up rules of up to six conditions, tests check that the order doesn't change what's inferred, and that the search gives the arguments that a plain one does, in the same order. Six rules about a town of 400 are timed in every order.
- **The pages.** Tests check that each guide shows all that was revealed, and that its links lead to its own pages. For the made-up stories, every line of every entry and of the chapter-by-chapter page, and every name's line in the index, is compared with a model. That covers what moves to "No longer so", and that it isn't struck out.
- **The warnings.** Tests check their words, that they change no guide, and that the line which one suggests merges the two names. Early names are tried with every mark that can be seen, and in made-up notes in eight scripts. Contradictions are compared with a model, on made-up stories.
- **Saving.** Tests check that each guide is saved in its own folder, and that a build is all or nothing through a crash, a power cut or a second build.

## Speed
A series with 3,000 names and 36,000 facts takes about 8 seconds for 70 stopping points, and 75 for all of its 700 chapters, in about 150 MB of memory. Those 700 guides fill 16 GB, and replacing them takes twice as long, in 440 MB. If a relationship is marked wrong or ended, looking for contradictions adds about a quarter, and for a merge alone about a tenth. Another 3,400 lines of descriptions, marriages, deaths and endings add about a tenth.

## Finding your way in the code
Check a change with `stet prove --thorough`, and then `stet test --thorough --scripts`. NOTES.md has the rules that must always hold. A build goes through these files in src/, and each file's tests are beside it.

| Files | What they do |
|-|-|
| syntax, series_file | They read each line, and check that the lines agree. |
| warnings, warnings/ | They find and word the warnings. |
| revealed | It keeps just what a reader has been told by a stop. A guide is made from nothing else. |
| cast, cast/ | They work out the entries: who's merged, who's dead, and who's a man or a woman. |
| family, family_rules | They say what the family words mean, and what follows from them. |
| inference, inference/ | They work out relationships. search.stet proposes, and check.stet is its proved check. |
| guide, site, output | They write the pages, and save them. |

src/end_to_end/ has tests of the whole command, and src/testing/ has the helpers, story makers and slow models that tests share. The scripts in test/ run the built program.
