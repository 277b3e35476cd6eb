# Bull Pedigree Taken Apart

This page is for a vet who has been sent a bull's ancestry, and wants to know how inbred he is and through whom. It breaks his inbreeding coefficient into the ancestral loops that produce it. It can also plan which bull goes with which cows, so that no calf is too inbred.

It's written in Stet, and runs in the browser with no server, so a pedigree is never sent anywhere. Stet's pages are experimental, and this one has only been tried in Chromium.

## Running it

    stet run --watch    # serves the page, and prints its address
    stet prove          # proves the claims
    stet test           # needs Node 22.15 or later, and Chromium
    stet release        # writes the site to site/dist

## Taking a pedigree apart

Give each animal a line, in any order, with its name, its sire and its dam. Write `?` for a parent that's unknown. You can also drop in a CSV file. To try it, press Clear and paste these lines:

    Rusty, Boone, Hazel
    Boone, Chief, Dolly
    Hazel, Chief, ?

The page gives Rusty **12.5%**, which is exactly 1/8. It all comes from one loop, **Boone – Chief – Hazel**, because Chief sired both of his parents. The chance is halved for each of the loop's three animals.

Select the loop to light it up on the family chart and see its working. "Loop alone" lifts it out of a crowded chart, and Escape puts it out. The gauge has a wedge for each place in the pedigree, and the empty ones are unknown. To take another animal apart, choose any that has a line, or select an ancestor's own inbreeding in the table. "Copy report" gives the findings as text for the rancher, with every warning and note, and with questions about the nearest gaps.

## Planning matings

Add a second bull and three cows to those lines:

    Tex, Duke, Opal
    Ivy, Boone, Pearl
    June, Duke, Fern
    Kate, Chief, Opal

Press "Plan matings". List `Rusty` and `Tex` as the bulls, and `Ivy`, `June` and `Kate` as the cows, one to a line. A table gives the coefficient that each pair's calf would have, and marks those that are over the ceiling of 6.25%.

| Cow | Rusty | Tex |
|-|-|-|
| Ivy | 15.63% over | 0% |
| June | 0% | 12.5% over |
| Kate | 12.5% over | 12.5% over |

The plan puts June with Rusty and Ivy with Tex. It leaves Kate out, because both bulls are over the ceiling with her. You can write `Rusty, 25` to limit him to 25 cows, or `Ivy, Tex` to choose her bull yourself. Select a pair to take its calf apart, or press "Copy plan" to get the plan as text.

## What's proved

The proofs begin once the text has been cut into rows of animal, sire and dam, and end before anything is drawn. They don't say that the right columns were read, which names match or which mean unknown, and a mistake there gives a wrong figure. Nor do they promise that there will be an answer.

**The pedigree says what the rows say.**

- If the text is accepted, no row's animal or parent is lost, and no parent is made up. A parent that's only written as unknown stays unknown.
- In accepted text, names that match are one animal. No animal is both a sire and a dam, or its own ancestor.
- If an animal is refused as its own ancestor, the circle that's shown ends where it began, and each step is on the line that it names.
- In the pedigree that's taken apart, each animal comes once, with just the parents that the rows give it.

**The coefficient and the loops are exact for the animal that's taken apart.**

- The coefficient equals a definition that follows two genes back and tosses a coin to choose each parent (`matches`, in kinship.stet). It never reaches 100%. Two families that no named parent joins share nothing, however many parents are unknown.
- Each listed loop climbs from the sire and from the dam to one ancestor, and its two sides share no other animal. Its contribution is that of rule 2, below.
- No loop is listed twice. Every loop is listed, unless the list is full at 1,000 and has a remainder for the rest. The contributions and that remainder add up to the coefficient.
- The common ancestors' totals add up to the coefficient too. No ancestor has two totals, and each one's own inbreeding is that of the definition.

**A plan keeps to the ceiling, the limits and the chosen bulls.** The search isn't proved, so its answer is checked on every call, and these are proved of any plan that passes. They take the pairs' figures on trust, and the ceiling, limits and chosen bulls as they were read.

- No cow has a bull whose exact figure with her is over the ceiling, and no bull has more cows than his limit.
- Each cow comes just once, with a bull or among those left out.
- A cow with no chosen bull is only left out for a true reason. Either every bull is over the ceiling, or some are within it and all of those are full.
- A cow with a chosen bull never goes to another. She goes to him unless he's over the ceiling, or is full with cows that he was chosen for, and then she's given the true reason.
- A plan keeps the figures that it was given.

**The search for sires with no line misses none.** Each listed animal's known sire has a line, is a listed bull, or is found for the plan's note, with that calf. None that's found has a line or is a listed bull.

## What's only tested

- **Reading the text** is tested by writing generated pedigrees in many styles, and reading them back. Those with slips in their parents, names or numbers have to be refused just when a plain model says so. The words for unknown are tested one by one, and so are names that should match.
- **The definition of the coefficient** is compared with textbook figures, and with handing genes down small pedigrees in every possible way.
- **Each ancestor's share and count of loops** are compared with the listed loops, or with a second method where those are too many. Tests also check their order, and that the listed loops are the shortest.
- **The pairs' figures** come from a faster method, which is compared with the proved one. Only tests show that a selected pair's calf gets its two parents, and that choosing a bull changes no figure.
- **That a plan has the most cows, and then the least total,** is compared with trying every plan for up to 3 bulls and 5 cows, with chosen bulls and without, and with Stet's graph library for 8 and 30 without.
- **Everything else** has only tests too. That includes reading the lists, the faults that stop a plan, its marks, its average, the wording of its note, the limits on size, the gauge, the warnings and all that the page draws.

Indexes, sums and `require` lines that aren't proved are checked at run time, so the page could panic. It's tried with generated text and random steps. The build refuses page code that sends a request, loads an address or links to one (package.stet), though that doesn't cover the style sheets or index.html.

## Known limits

The first nine can give a wrong figure, often with no warning.

1. **The wrong column can be read as the animal's.** That happens if an `ID` only numbers the rows, if mates are under `Bull` and no column is titled Animal, or if parents are named as in a column whose title isn't known. There's no warning about columns unless an ignored one has more of the parents' names, so sires by name with dams by tag can slip through.
2. **`Animal #` counts as Animal,** so names under Bull or Cow beside it are ignored, and a sound sheet may be misread or refused.
3. **Each sheet chooses its animal's column alone,** so a repeated heading can change which one is read.
4. **A heading and an animal's line can be mistaken for each other.** A heading that lacks a parent's title, and has too few known titles, is read as an animal. So may one that's shaped like `X, Sire, Dam`, where animals are really called Sire or Dam, and then rule 9 can fail. The other way round, a lone `X, Sire, Dam` with lines under it is read as a heading.
5. **Ignored columns can know better.** An ancestor under `MGS` or `Sire's Sire` isn't counted, and `Sire Tattoo` or `Sire EID` isn't checked against `Sire`.
6. **Cells can shift, and marks can stay in names.** An unquoted comma, as in `Duke, Jr`, isn't refused if the extra cell at the line's end is blank. Between tabs, a bullet can be taken for a cell if every line has one cell fewer than its heading. Marks that stay, because some line has none, aren't pointed out.
7. **A parent can be dropped or made up.** A curly ditto mark and a tag such as `-12` count as unknown, and a line that begins `# Red 12` is a comment. No list of words for unknown is complete, so a description may be taken for one animal.
8. **One animal can be taken for two, or two for one.** `40.0` doesn't match `40`, and neither that nor a slip in a short name gets the look-alike warning. If an ear tag is used again, its two lines fill each other's gaps, even if their other columns differ.
9. **The plan doesn't carry every warning.** It doesn't say that `Rusty (no papers)` was counted as unknown, or that `U` was taken for one common ancestor. Its note misses a slip in a dam's name, one further back than a listed animal's sire, and one that makes the name of a listed bull or of an animal with a line.
10. **The Tab key types two spaces in the lists,** so type a comma there. A pasted tab works.
11. **A chosen animal may not last** while its ancestors are added, since the page turns to any other that comes to have the longest line.
12. **Replaced lines can be lost.** They go when their tab is closed. Clear also goes ahead if they're too large to save, as 2.9 MB is, and a reload then loses them, though the page says that it couldn't save.
13. **Large herds hold the page up.** 110 animals take about 0.3 seconds, and a pedigree near the limits takes 10 to 20. A plan for 20 bulls and 500 cows, from 2,500 lines 15 generations deep, takes 1 to 3 seconds. One for 30 and 1,000, from 99 generations, takes about 12.

## The rules

1. The coefficient is the chance that both copies of a gene descend from the same ancestral copy, as far as the records show.
2. A loop contributes exactly (½)ⁿ × (1 + F), where n counts its animals and F is the common ancestor's own inbreeding. The contributions add up to the coefficient.
3. Unknown parents are never the same animal.
4. A pedigree that makes any animal its own ancestor is refused, and the loop is shown.
5. The plan never exceeds the ceiling or a bull's limit, and every cow is either placed once or named as left out.
6. A pair's figure is exactly what a line for its calf would give.
7. A cow with a chosen bull never goes to another bull, and choosing one changes no pair's figure.
8. A listed animal's known sire has a line, is listed, or is in the plan's note.
9. The order in which sheets are pasted, each under its own heading, changes no animal's parents.
10. Names and numbers that contradict each other, in columns that are compared, give no figure, wherever their lines stand.

The rest settle what the brief left open.

### Lines and cells

- **Separators** are tabs, semicolons, bars or commas, or spaces if the text has none of those. Under a heading, its separator is tried before any but a tab. Between spaces a blank can't be seen, so there a line needs something in every column.
- **Quotes** mean nothing between spaces. Elsewhere, a note in an ignored column may have a stray one, as `hip 52"` does, or line breaks if it's quoted, but a name may have neither. A quote is refused if it opens a cell and never closes, or runs on over what would be a full animal's line, even a real note's `calm, red, polled`. Line numbers are always those of the box.
- **Marks** from an email or a list are no part of any name if every animal's line begins with one, and then a space or tab. Otherwise they all stay. A mark is `>`, `-`, `*`, `•`, or a number with `.` or `)`, and there may be several, as in `> 1. ` or `>> `. One also stays if, by counting cells, the heading has a column for it, as for a dash under Sire or `1.` under `No.`. If every line has only blank cells too many, it's read the way that gives more parents a line, and in a tie numbers stay under a title such as `No.`, `#` or `Row`.
- **A comment** begins with `#` and a space. But `# 12, Duke, Rose` is an animal's line, since its first word has a digit and it has a separator.
- **There's no figure** while a line can't be read, two lines disagree about a parent, or an animal is both a sire and a dam. A repeated line may fill a gap. Lines that disagree are refused with both their numbers, and a circle through one of them may not show until that's mended.

### Headings

- **A heading** such as `ID, Dam, Sire` sets the columns until the next one, and others such as `Sex` or `MGS` are ignored. A line with titles for both parents is a heading wherever it stands, whatever its other titles. A heading is refused if it lacks Sire or Dam, as `Animal, Sire, MGS` does, or leaves the animal's column unclear, as `Heifer, Color, Sire, Dam` does. The titles are in site/src/rules/headings.stet.
- **A textbook's animals** are the exception, since they may be called Sire and Dam. Below the top, `X, Sire, Dam` is an animal's line if it fits the columns above it, has no further title such as Born, and either another animal's line names one of the three or it has no line under it. If X is itself a title, such as Calf or Heifer, that may not be enough. At the top, it takes a line for Sire or Dam.
- **Beside a column titled Animal,** one titled Bull, Cow or Calf is ignored just as `Bred to` is, even with an ending such as ID. `Animal ID` or `Name` doesn't have that effect.

### Names and numbers

- **Names** match whatever their case or extra blanks.
- **Unknown** is a blank, `?`, `-`, `0`, any negative whole number, `N/A`, `#REF!`, `none 2`, `commercial cow`, or any name with a word or phrase such as `unknown`, `unregistered`, `not listed` or `no papers`. `No Doubt` and `No. 12` are names, and so is any other description, such as `red bull`. The lists are in site/src/rules/names.stet.
- **If parents have both names and numbers,** the sire's first column decides which are read. A line is refused if that one is blank and the other isn't, or if names are read and the numbers contradict them. `Sire #` and `Dam #` mean just what `Sire No.` and `Dam No.` do. A blank or unknown number contradicts nothing, and `7` and `007` are two numbers.
- **Where names are read, a parent is also checked against the animals' own lines, on every sheet.** Its calf's line is refused if a line with that name has another number, or if that number is on some line and on none with that name. The refusal gives both lines and both columns. So a bull and a cow may share a tag, but if one has a line with it, the other needs one too. Animals' own lines aren't compared with each other, so two sheets that each count `ID` from 1 are only refused if that contradicts a parent.
- **The animal's number** is in the column that's titled like the parent's: `ID` or `Animal ID` for `Sire ID`, `Reg #` or `Reg No` for `Sire Reg #`, and `Animal #` for `Sire #`. A bare `No.` or `#` isn't compared, nor is `Tag` with `Sire ID`, or a mate's `Bull ID`. An `ID` that only numbers the rows is compared, so give such a column another title.

### Warnings and notes

These only come with a figure, and never change it. Each lists five things at most and counts the rest, except where the plan's rules say otherwise. The warnings come in this order:

- **An ignored column** has more of the different parents' names than the animal's column does. The warning names both, and says how to have the other read. Any ignored column counts, even `Sex`, but a parent's own second column doesn't.
- **Two names are spelled nearly alike,** though they stay two animals. Where many are alike, not every pair is listed. They may differ in any one of these ways, of which the last two don't count between a sire and a dam, and don't add up, as in `Cheif` and `Chief (AI)`:
  - only in spacing or punctuation, as `Duke 12` and `Duke-12` do;
  - only in accents, leading zeros or a remark in brackets, as `7` and `007`, or `Duke` and `Duke (AI)` do;
  - by one slip, as `Chief` and `Cheif` do. That's a letter added, dropped or changed, or two neighbors swapped, in a word that has no digit, keeps its first letter, and has five letters or more in both.
- **A description is counted as one animal.** It has several calves in the pedigree, no known parents, no digits, and a word such as `bull`, `not`, `Angus` or `purchased`.
- **A parent is counted as unknown** though it also has a name or a number, as `Unknown 1` and `Duke (no papers)` do.
- **Some lines aren't in the pedigree** of the first subject, which is the animal with the longest line of ancestors.

A note by the figure names the common ancestors that have no line of their own, largest share first, each with its share. Each was taken for one animal by its name alone, though `U` or `9999` may have meant unknown. Any line for it, even `Chief, ?, ?`, takes it out of the note.

### What's shown and kept

- **One animal's pedigree** may have 2,500 animals and 100 generations. Its 1,000 shortest loops are listed. Any others are counted, and added up exactly on one line, with their percentage.
- **The gauge** counts places in 3, 5 or 8 generations, so a repeated ancestor counts each time. The questions for the rancher, and the count of further gaps, keep to the gauge's generations, but the coefficient always uses them all.
- **Long lines** wrap in the box. A chart whose names would be too small to read starts zoomed in on its subject, or on a lit loop's common ancestor, and can be dragged or zoomed out. It's printed whole unless you've moved it.
- **The latest text, lists and ceiling** are kept in the browser for the next visit, and each tab keeps its own through a reload. Clear, examples and files leave the lists and the ceiling alone.
- **"Bring back my lines"** returns the last lines of your own that Clear, an example or a file replaced. Their tab keeps them through a reload, and an empty box or an unedited example never takes their place. Bringing them back is a replacement too. Typing or pasting over lines isn't, and is left to the browser's own undo.

### The mating plan

- **The lists** have one name to a line, and blank lines are skipped. Names match as in the pedigree, even those that are only parents there. After a comma or tab, a bull may have a limit, which is a whole number from 0 up, and a cow may have a chosen bull. With nothing there, they have none. A name may have commas or be in quotes, and the longest that the pedigree has is the one that's read. On a cow's line a sire's name doesn't count for that, and a tab is only read as a blank within her name if what's before it is no cow's name.
- **The ceiling** is a percentage from 0 to 100, with two decimals at most, and may end in `%`. It's 6.25 at first. A pair is over it if its exact fraction is greater, so one that's shown as 6.25% can be over 6.25.
- **The table** has every pair, in the lists' order. A pair has "thin records" if the bull or the cow has an unknown parent, which changes no figure or choice. The table isn't printed, since a wide one would lose bulls, and on paper the plan begins a new sheet.
- **A selected pair's calf** is taken apart like any animal, but never enters the lines, and gets no warning about uncounted ones. It follows each edit, and is shown while the table has its pair. Clear, an example, a file or choosing another animal puts it away.
- **The plan** places as many cows as the ceiling, the limits and the chosen bulls allow, and among such plans has the least total of exact figures. The same input gives the same plan. A cow with no chosen bull is left out because every bull is over the ceiling, or because those within it are full.
- **A cow with a chosen bull** is put with him before the others are shared out, and counts toward his limit, the number placed and the average. The pair is marked "chosen" in the table, the plan, its copy and its printout. By rule 5, she's left out if he's over the ceiling. If he's chosen for more cows than his limit, he keeps those with the lowest figures, or in a tie the first listed, and the rest are left out. The plan gives the reason, and names him.
- **The plan, its copy and its printout** carry the warnings about ignored columns and look-alike names, with every look-alike pair that was found. A quiet note there names every sire of a listed animal, placed or not, who has no line and isn't a listed bull. He was taken for a separate bull with unknown parents, though `Txe` may be a slip for `Tex`. Each comes with his listed calves, bulls first and in the lists' order, of which five are named and the rest counted. Those with the fewest come first, and ties go by their first calf. With no such sire there's no note, and it changes no figure, mark or pairing.
- **There's no table or plan** while the pedigree is refused, a list is empty, or any of these stands. Each is given with its list and line:
  - a name that isn't in the pedigree, or means unknown;
  - an animal that's listed twice, in one list or both;
  - a dam among the bulls, or a sire among the cows;
  - a chosen bull that isn't in the list of bulls;
  - a bad limit or ceiling;
  - over 30 bulls or 1,000 cows, or a calf beyond the limits on one animal's pedigree. Some other animal's being too large doesn't stop the plan.

## The code

In site/src, rules/ has the reading and the genetics, and drawing/ has the geometry. Neither has any state. The reader begins in rules/rows.stet, and rules/proofs/ has lemmas that only the prover reads. session.stet has what's been pasted and chosen, planning.stet has the lists and their plan, and views/ draws them. The tests are filed by subject, and share the helpers in visit.tests and in rules/samples.tests, records.tests, writing.tests and outcomes.tests.

The page uses Stet's look, code field, zoomable frame, data table, uploads, combobox, menu, toasts, tooltips and icons. It leaves these:

- **data_table** isn't used for the loops, which are the terms of a sum in a fixed order, and are each one button.
- **The code field** isn't used for the pedigree, because its lines don't wrap, so it cut off the dams.
- **tree_view** would show a repeated ancestor twice, where the chart has to join them.
- **panes** fill a fixed frame, and these panels have to reflow for a phone or for paper.
- **dialog, tabs and shortcuts** aren't needed. Undo takes the place of "Are you sure?", everything is on one screen, and the only shortcut is Escape.
