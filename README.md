# Bull Pedigree Taken Apart

Paste a cattle pedigree, and see its inbreeding coefficient broken into the ancestral loops that produce it. It's a web page with no server, written in Stet. Stet's pages are experimental, and this one has only been tried in Chromium.

    stet run --watch    # serves it, and prints its address
    stet prove          # proves the claims
    stet test           # needs Node 22.15 or later, and Chromium
    stet release        # writes the site to site/dist

## Using it

Give each animal a line, in any order, with its name, its sire and its dam. You can also drop in a CSV file.

    Rusty, Boone, Hazel
    Boone, Chief, Dolly
    Hazel, Chief, ?

- **Select a loop** to light it up on the family chart and see its working. "Loop alone" lifts it out of a crowded chart, and Escape puts it out.
- **The gauge** has a wedge for each place in the pedigree, and the empty ones are unknown.
- **Select an ancestor's own inbreeding** in the table to take that apart too, or choose any animal that has a line.
- **Copy report** gives the findings as text for the rancher, with questions about the nearest gaps.

## The rules that it keeps

1. The coefficient is the chance that both copies of a gene descend from the same ancestral copy, as far as the records show.
2. A loop contributes exactly (½)ⁿ × (1 + F), where n counts its animals and F is the common ancestor's own inbreeding. The contributions add up to the coefficient.
3. Unknown parents are never the same animal.
4. A pedigree that makes any animal its own ancestor is refused, and the loop is shown.

### Where the brief was silent

- **Separators** are tabs, semicolons, bars or commas, or spaces if the text has none of those. A heading such as `ID, Dam, Sire` sets the columns. A line that begins with `#` and a space is a comment.
- **Unknown** is a blank, `?`, `-`, `0`, `N/A`, `commercial cow`, or any name with a word such as `unknown` or `unregistered`, even `Unknown 1`. The lists are in site/src/rules/names.stet. Any other description, such as `red bull`, is taken for one animal's name.
- **Names** match whatever their case or extra blanks. `Duke 12` and `Duke-12` stay two animals, with a warning.
- **There's no figure** while a line can't be read, two lines disagree about a parent, or an animal is both a sire and a dam. A repeated line may fill a gap.
- **The subject** is at first the animal with the longest line of ancestors. A warning names the lines that aren't in its pedigree.
- **The gauge** counts places in 3, 5 or 8 generations, so a repeated ancestor counts each time. The coefficient always uses every generation.
- **The 1,000 shortest loops are listed.** Any others are counted, and added up exactly on one line.
- **One animal's pedigree** may have 2,500 animals and 100 generations. On the machine that built this, 110 animals took 0.3 seconds, and 2,435 held the page for 9.
- **The latest text** is kept in the browser for the next visit. Nothing is sent anywhere.

## What's proved

The proofs begin once the text has been read into names and parents, and end before anything is drawn. They cover the calls that return.

- The pedigree gives each animal just the parents that were read for it, and has one animal for each name. An unknown parent stays unknown.
- Nobody in a pedigree is their own ancestor. A circle that's reported is a real chain of children and parents, which ends where it began.
- The coefficient equals a definition that follows two genes back by tossing coins (`matches`, in kinship.stet). By that definition it never reaches 100%, and two families that no named parent joins share nothing, however many parents are unknown.
- Each listed loop climbs from the sire and from the dam to one ancestor, and its two sides share no other animal. Its contribution is that of rule 2.
- The listed contributions and the unlisted remainder add up to exactly the coefficient. There's no remainder unless the list is full.

## What's only tested

- Reading the text, including which words mean unknown and which names match, and the limits on size.
- That the definition is the right one. It's compared with textbook figures, and with handing genes down small generated pedigrees in every possible way.
- That each loop is listed just once, and that the shortest come first. The list is compared with one that's made by trying every pair of lines.
- The count of loops, each ancestor's total, the gauge, and writing fractions and percentages.
- All that the page draws and does. Page tests read back its figures, lists, chart, gauge and report.

## The code

In site/src, rules/ has the reading and the genetics, and drawing/ has the geometry. Neither has any state. session.stet has what's been pasted and chosen, and views/ draws it.

The page uses Stet's look, code field, zoomable frame, data table, uploads, combobox, menu, toasts, tooltips and icons. These were left:

- **data_table, for the loops.** They're the terms of a sum in a fixed order, and each is one button, so they're a list. The common ancestors do use it.
- **tree_view** would show a repeated ancestor twice, where the chart has to join them.
- **panes** fill a fixed frame, and these panels have to reflow for a phone or for paper.
- **dialog, tabs and shortcuts.** Undo takes the place of "Are you sure?", everything is on one screen, and the only shortcut is Escape.
