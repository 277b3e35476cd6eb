# Bull Pedigree Taken Apart

Paste a cattle pedigree, and see its inbreeding coefficient broken into the ancestral loops that produce it. It's a web page with no server, written in Stet. Stet's pages are experimental, and this one has only been tried in Chromium.

    stet run --watch    # serves it, and prints its address
    stet prove          # proves the claims
    stet test           # needs Node 22.15 or later, and Chromium
    stet release        # writes the site to site/dist

## Using it

Give each animal a line, in any order, with its name, its sire and its dam. You can also drop in a CSV file.

    Rusty, Boone, Hazel
    Boone, Chief, Dolly
    Hazel, Chief, ?

- **Select a loop** to light it up on the family chart and see its working. "Loop alone" lifts it out of a crowded chart, and Escape puts it out.
- **The gauge** has a wedge for each place in the pedigree, and the empty ones are unknown.
- **Select an ancestor's own inbreeding** in the table to take that apart too, or choose any animal that has a line.
- **Copy report** gives the findings as text for the rancher, with every warning and note, and questions about the nearest gaps.
- **Bring back my lines** returns the last lines of your own that Clear, an example or a file replaced.
- **List bulls and cows** below the results, where "Plan matings" leads, for a table of every pair's figure, and a plan of which bull goes with which cows. A cow's line may choose her bull, as in `Nan, Tex`. Select a pair to take its calf apart. **Copy plan** gives the plan as text.

## The rules that it keeps

1. The coefficient is the chance that both copies of a gene descend from the same ancestral copy, as far as the records show.
2. A loop contributes exactly (½)ⁿ × (1 + F), where n counts its animals and F is the common ancestor's own inbreeding. The contributions add up to the coefficient.
3. Unknown parents are never the same animal.
4. A pedigree that makes any animal its own ancestor is refused, and the loop is shown.
5. The plan never exceeds the ceiling or a bull's limit, and every cow is either placed once or named as left out.
6. A pair's figure is exactly what a line for its calf would give.
7. A cow with a chosen bull never goes to another bull, and choosing one changes no pair's figure.
8. A listed animal's known sire has a line, is listed, or is in the plan's note.
9. The order in which sheets are pasted, each under its own heading, changes no animal's parents.
10. Names and numbers that contradict each other, in columns that are compared, give no figure, wherever their lines stand.

### The mating plan

- **The lists** have one name to a line, and blank lines are skipped. Names match as in the pedigree, even those that are only parents there. A bull may have a comma or tab and then his limit, a whole number from 0 up. With nothing there, he has no limit. A cow may have a comma or tab and then her chosen bull, and with nothing there she has none. A name may have commas or be in quotes, and the longest that the pedigree has is the one that's read. On a cow's line a sire's name doesn't count for that, and a tab is only read as a blank within her name if what's before it is no cow's name.
- **The ceiling** is a percentage from 0 to 100, with two decimals at most, and may end in `%`. It's 6.25 at first. A pair is over it if its exact fraction is greater, so one that's shown as 6.25% can be over 6.25.
- **The table** has every pair, in the lists' order. A pair has "thin records" if the bull or the cow has an unknown parent, which changes no figure or choice.
- **A selected pair's calf** is taken apart like any animal, but never enters the lines, and gets no warning about uncounted ones. It follows each edit, and is shown while the table has its pair. Clear, an example, a file or choosing another animal puts it away.
- **The plan** places as many cows as the ceiling, the limits and the chosen bulls allow, and among such plans has the least total of exact figures. The same input gives the same plan. A cow with no chosen bull is left out because every bull is over the ceiling, or because those within it are full.
- **A cow with a chosen bull** is put with him first, and the others are shared out around her. She counts toward his limit, the number placed and the average. The pair is marked "chosen" in the table, the plan, its copy and its printout.
- **A choice doesn't override the ceiling or a limit,** because of rule 5. If her chosen bull is over the ceiling, she's left out. If he's chosen for more cows than his limit, he keeps those with the lowest figures, or in a tie the first listed, and the rest are left out. The plan gives that reason, and names him.
- **The plan and its copy** carry the warnings about wrong columns and look-alike names, and name every look-alike pair that was found. On paper the plan begins a new sheet. The table isn't printed, since a wide one would lose bulls.
- **A quiet note** in the plan, its copy and its printout names each sire of a listed animal who has no line and isn't a listed bull. Left-out cows count too. He was taken for a separate bull with unknown parents, though `Txe` may be a slip for `Tex`. Each comes with his listed calves, bulls first and in the lists' order, of which five are named and the rest counted. Those with the fewest come first, ties go by their first calf, and no sire is left off. With no such sire there's no note, and it changes no figure, mark or pairing.
- **The note doesn't show** a slip in a dam's name, one further back than a listed animal's sire, or one that makes the name of a listed bull or of an animal with a line.
- **There's no table or plan** while the pedigree is refused, a list is empty, or any of these stands. Each is given with its list and line:
  - a name that isn't in the pedigree, or means unknown;
  - an animal that's listed twice, in one list or both;
  - a dam among the bulls, or a sire among the cows;
  - a chosen bull that isn't in the list of bulls;
  - a bad limit or ceiling;
  - over 30 bulls or 1,000 cows, or a calf beyond the limits on one animal's pedigree. Some other animal's being too large doesn't stop the plan.
- **The lists and the ceiling** are remembered as the latest text is. Clear, examples and files leave them alone.
- **A plan for 20 bulls and 500 cows,** from 2,500 lines 15 generations deep, takes 1 to 3 seconds. One for 30 and 1,000, from 99 generations, can hold the page for about 12.

### Where the brief was silent

- **Separators** are tabs, semicolons, bars or commas, or spaces if the text has none of those. Under a heading, its separator is tried before any but a tab. Between spaces a blank can't be seen, so there a line needs something in every column.
- **A spreadsheet's note** in an ignored column may have a stray quotation mark, as `hip 52"` does, or line breaks if it's between quotes. A name may have neither, and quotes mean nothing between spaces. Line numbers are always those of the box.
- **A quote is refused** if it opens a cell and never closes, or runs on over what would be a full animal's line. A line of a real note, such as `calm, red, polled`, can't be told from one, so it's refused too.
- **Marks** from an email or a list are no part of any name, if every animal's line begins with one and then a space or tab. A mark is `>`, `-`, `*`, `•`, or a number with `.` or `)`, and there may be several, as in `> 1. ` or `>> `. If even one animal's line has none, they all stay in the names.
- **What only looks like a mark** stays if the heading has a column for it: a dash under Sire or Dam, or `1.` under `No.`. That goes by counting cells, so between tabs it can be wrong if every line has one fewer than its heading. If every line has only blank cells too many, it's read the way that gives more parents a line. In a tie, numbers stay under a title such as `No.`, `#` or `Row`.
- **A comment** begins with `#` and a space. But `# 12, Duke, Rose` is an animal's line, since its first word has a digit and it has a separator.
- **A heading** such as `ID, Dam, Sire` sets the columns until the next one, and others such as `Sex` or `MGS` are ignored. It's refused if it lacks Sire or Dam, as `Animal, Sire, MGS` does, or leaves it unclear which column is the animal's. The titles are in site/src/rules/headings.stet.
- **Beside a column titled Animal,** one titled Bull, Cow or Calf is ignored just as `Bred to` is, even with an ending such as ID. `Animal ID` or `Name` doesn't have that effect.
- **A line with titles for both parents** is read or refused as a heading wherever it stands, whatever its other titles. So `Heifer, Born, Sire, Dam` is read, and `Heifer, Color, Sire, Dam` is refused as unclear.
- **A textbook's animals** may be called Sire and Dam. Below the top, `X, Sire, Dam` is an animal's line if it fits the columns above it, has no further title such as Born, and either another animal's line names one of the three or it has no line under it. If X is itself a title, such as Calf or Heifer, that may not be enough. At the top, it takes a line for Sire or Dam. So rule 9 has a limit: where a column that's read says Sire or Dam on an animal's line, a heading of that shape may be taken for an animal.
- **If an ignored column has more of the different parents' names** than the animal's column does, a warning names both, and says how to have the other read. Any ignored column counts, even `Sex`, but a parent's own second column doesn't. A wrong column that has as many gets no warning.
- **If parents have both names and numbers,** the sire's first column decides which are read. A line is refused if that one is blank and the other isn't, or if names are read and the numbers contradict them. `Sire #` and `Dam #` mean just what `Sire No.` and `Dam No.` do.
- **Where names are read, a parent is checked against the animals' own lines.** Its calf's line is refused if a line with that name has another number, or if that number is on some line and on none with that name. The refusal gives both lines and both columns. So a bull and a cow may share a tag, but if one has a line with it, the other needs one too. A blank or unknown number contradicts nothing, and `7` and `007` are two numbers.
- **The animal's number** is in the column that's titled like the parent's: `ID` or `Animal ID` for `Sire ID`, `Reg #` or `Reg No` for `Sire Reg #`, and `Animal #` for `Sire #`. A bare `No.` or `#` may only number the rows, so it isn't compared. Nor is `Tag` with `Sire ID`, or a mate's `Bull ID`. An animal's lines aren't compared with each other, only with those that give it a number as a parent.
- **Numbers are compared across sheets,** so two that each count their own `ID` from 1 are refused together if that makes a parent's name and number contradict another line, and are accepted otherwise. An `ID` that only numbers the rows is compared too. Give such a column another title.
- **Unknown** is a blank, `?`, `-`, `0`, any negative whole number, `N/A`, `#REF!`, `none 2`, `commercial cow`, or any name with a word or phrase such as `unknown`, `unregistered`, `not listed` or `no papers`. There's a warning if it also has a name or a number, as `Unknown 1` and `Duke (no papers)` do. `No Doubt` and `No. 12` are names. The lists are in site/src/rules/names.stet.
- **Any other description,** such as `red bull`, is taken for one animal's name. There's a warning if it has several calves in the pedigree, no known parents, no digits, and a word such as `bull`, `not`, `Angus` or `purchased`.
- **A note by the figure** names the common ancestors that have no line of their own, largest share first, each with its share. Each was taken for one animal by its name alone, though `U` or `9999` may have meant unknown. Any line for it, even `Chief, ?, ?`, takes it out of the note.
- **Names** match whatever their case or extra blanks. Others stay two animals, but get the warning "Spelled nearly alike" if they differ:
  - only in spacing or punctuation, as `Duke 12` and `Duke-12` do;
  - only in accents, leading zeros or a remark in brackets, as `7` and `007`, or `Duke` and `Duke (AI)` do;
  - or by one slip, as `Chief` and `Cheif` do. That's a letter added, dropped or changed, or two neighbors swapped, in a word that has no digit, keeps its first letter, and has five letters or more in both.

  The last two don't count between a sire and a dam, and don't add up, so `Cheif` and `Chief (AI)` get no warning. Where many names are alike, not every pair of them is listed.
- **There's no figure** while a line can't be read, two lines disagree about a parent, or an animal is both a sire and a dam. A repeated line may fill a gap. Lines that disagree are refused with both their numbers, and a circle through one of them may not show until that's mended.
- **Warnings and notes** only come with a figure, and never change it. Each lists five things at most, and counts the rest, except for the plan's look-alike names and the sires in its note.
- **The subject** is at first the animal with the longest line of ancestors. A warning names the lines that aren't in its pedigree.
- **The gauge** counts places in 3, 5 or 8 generations, so a repeated ancestor counts each time. The coefficient always uses every generation. The questions for the rancher, and the count of further gaps, keep to the gauge's generations.
- **Long lines wrap in the box.** A chart whose names would be too small to read starts zoomed in on its subject, or on a lit loop's common ancestor, and can be dragged or zoomed out. It's printed whole unless you've moved it.
- **The 1,000 shortest loops are listed.** Any others are counted, and added up exactly on one line, with their percentage.
- **One animal's pedigree** may have 2,500 animals and 100 generations. 110 animals take about 0.3 seconds, and a pedigree near the limits can hold the page for 10 to 20.
- **The latest text** is kept in the browser for the next visit, and each tab keeps its own through a reload. Nothing is sent anywhere.
- **Replaced lines** are kept by their tab, through a reload, until it's closed. Only the last are kept, and an empty box or an unedited example never takes their place. Bringing them back is a replacement too. Typing or pasting over lines isn't, and is left to the browser's own undo.

## What's proved

The proofs begin once the text has been cut into rows of animal, sire and dam, and end before anything is drawn. So they don't say that the right columns were read, or which names match and which mean unknown, and a mistake there gives a wrong figure. Nor do they promise that there will be an answer.

**From the rows to a pedigree**

- If the text is accepted, no row's animal or parent is lost, and no parent is made up. A parent that's only written as unknown stays unknown.
- In accepted text, names that match are one animal. No animal is both a sire and a dam, or its own ancestor.
- If an animal is refused as its own ancestor, the circle that's shown ends where it began, and each step is on the line that it names.
- In the pedigree that's taken apart, each animal comes once, with just the parents that the rows give it.

**From one animal's pedigree to its figures**

These cover the animal that's taken apart. The figures in the table of pairs and in the plan come from a faster method, which is only tested. So is giving a selected pair's calf its two parents.

- The coefficient equals a definition of rule 1, which follows two genes back and tosses a coin to choose each parent (`matches`, in kinship.stet). It never reaches 100%. Two families that no named parent joins share nothing, however many parents are unknown.
- Each listed loop climbs from the sire and from the dam to one ancestor, and its two sides share no other animal. Its contribution is that of rule 2.
- No loop is listed twice. Every loop is listed, unless the list is full at 1,000 and has a remainder for the rest.
- The listed contributions and that remainder add up to exactly the coefficient.
- The common ancestors' totals add up to exactly the coefficient, however many loops there are. No ancestor has two totals, and each one's own inbreeding is that of the definition.

**From the pairs' figures to a plan**

The search for a plan isn't proved. Each plan is checked before it's shown, and these are proved of any that passes. They take the pairs' figures on trust, and the ceiling, limits and chosen bulls as they were read.

- No cow has a bull whose exact figure with her is over the ceiling, and no bull has more cows than his limit.
- Each cow comes just once, with a bull or among those left out.
- A cow with no chosen bull is only left out for a reason that's true. Either every bull is over the ceiling, or some are within it and all of those are full.
- A cow with a chosen bull never goes to another. She goes to him unless he's over the ceiling, or is full with cows that he was chosen for, and then she's given the true reason.
- A plan keeps the figures that it was given. That a choice on a cow's line doesn't change those, as rule 7 says, is only tested.

**The sires for the plan's note**

- Each listed animal's known sire has a line, is a listed bull, or is among those found for the note, with that calf. None of those has a line or is a listed bull. The rest of rule 8 is only tested: handing over the lists, and putting what's found in order and into words.

## What's only tested

- **Cutting the text into rows.** Generated pedigrees are written in any order, with each separator, with no heading or several, with or without marks, and with notes and other animals in further columns, and are read back. With stray quotes in their notes, they have to be refused or lose no animal. For rule 9, sheets with unusual titles are pasted in several orders. Headings are known by a list of titles, and one that lacks a parent's and has too few others is read as an animal. The wrong column can still be taken for the animal's, if an `ID` only numbers the rows, if mates are under `Bull` and no column is titled Animal, or if parents are named as in a column whose title isn't on the list. Generated sheets check the warning about an ignored column, and that its advice works. Others check that mates are ignored beside Animal.
- **Checking names against numbers,** which is rule 10. Generated lines with slips are shuffled and cut into sheets, and have to be refused just when a plain model finds a contradiction.
- **Which words mean unknown, and which names match.** Rule 3 rests on this, and no list of words is complete. Each tested phrase is run through to the coefficient, as are real names that resemble them.
- **That a good pedigree is accepted,** and that a circle is shown and not just refused. Generated text with slips in it is compared with a plain model.
- **The limits,** at 2,500 and 2,501 animals, and at 100 and 101 generations.
- **That the definition is the right one.** It's compared with textbook figures, and with handing genes down small generated pedigrees in every possible way.
- **That the listed loops are the shortest,** and the order of the loops and the ancestors.
- **How the coefficient is shared among the ancestors, and the counts of loops.** They're compared with the listed loops on small pedigrees, and with a second method on those of up to 150 animals, whose loops are too many to list.
- **That a pair's figure is what a line for its calf gives,** which is rule 6, and so rule 3 in the table. The table has a faster method, which is compared with the proved one on generated herds with unknown parents, and on 100 generations.
- **That the search finds a plan, with the most cows and then the least total.** It's compared with trying every plan for up to 3 bulls and 5 cows, with chosen bulls and without, and with Stet's graph library for 8 and 30 without. That covers which cows a bull keeps if he's chosen for too many.
- **Reading the lists and the ceiling,** which bull a cow's line chooses, each fault that stops a plan, the marks for chosen pairs and thin records, the number placed and their average.
- **The plan's note.** Generated herds with slips in their sires' names are planned, and the copy's note is compared with a plain model.
- **The gauge, the warnings, the note, the choice of subject,** and writing fractions and percentages. The search for slips is compared with trying every one.
- **All that the page draws and does.** Page tests read back its figures, lists, chart, gauge, table, plan and reports.

## What else is checked

- The build refuses page code that sends a request, loads an address or links to one (package.stet). That doesn't cover the style sheets or index.html.
- Indexes, sums and `require` lines that aren't proved are checked at run time. Nothing proves that the page never panics, so it's tried with generated text and random steps.

## The code

In site/src, rules/ has the reading and the genetics, and drawing/ has the geometry. Neither has any state. rules/proofs/ has lemmas that only the prover reads. session.stet has what's been pasted and chosen, planning.stet has the lists and their plan, and views/ draws them.

The page uses Stet's look, code field, zoomable frame, data table, uploads, combobox, menu, toasts, tooltips and icons. These were left:

- **data_table, for the loops.** They're the terms of a sum in a fixed order, and each is one button, so they're a list. The common ancestors and the pairs do use it.
- **The code field, for the pedigree.** Its lines don't wrap, so it cut off the dams. The bulls and the cows do use it.
- **tree_view** would show a repeated ancestor twice, where the chart has to join them.
- **panes** fill a fixed frame, and these panels have to reflow for a phone or for paper.
- **dialog, tabs and shortcuts.** Undo takes the place of "Are you sure?", everything is on one screen, and the only shortcut is Escape.
