# Reviews

## 2027-01-08, at fbeb683

" / " separates lines, → is a tab, and the ceiling is 6.25.

### What was tried

All of it was on the built page, in Chromium.

- 250 generated herds, with up to 6 bulls and 22 cows, limits, ceilings and chosen bulls, were compared with a separate exact model. The table, the plan, its reasons and a selected calf's loops all agreed.
- About 100 odd pedigrees and lists: headings, marks, quotes, repeats, circles and words for unknown.
- The limits on animals, generations, bulls and cows, and one past each. No input took over 5 seconds, including a herd of 20,000 lines.
- Editing under a selected pair or a lit loop, Clear and bringing back, reloads, two tabs, files that are cut short or aren't UTF-8, and printing to PDF.

### Bugs

All three break README.md's rule that a line is refused "if names are read and the numbers contradict them".

**1. With numbers under `Sire #`, a bull is given his own daughter at 0%.**

    Animal,Reg #,Sire,Sire #,Dam,Dam #
    Duke,101,Chief,1,Fern,2
    Rose,7,Duke,101,Lily,3
    Bess,8,Big Duke,101,Pearl,4

The bull is `Duke`, and the cows are `Rose / Bess`.

- **Right:** line 4 is refused, since sire 101 has two names. It is, if the title is `Sire No.`. By the numbers, both cows are Duke's daughters, at 25%.
- **Seen:** Rose is left out, but Duke has Bess at 0%. The plan and its copy have no warning, and no "thin records".
- It also joins two bulls. `Animal,Sire,Sire #,Dam,Dam # / Rex,Max,3,Bess,4 / Max,Duke,101,Rose,201 / Bess,Duke,102,Lily,202 / Duke,?,,?,` gives Rex 12.5%, with no warning or note. Under `Sire ID` it's refused.

**2. A parent's name may contradict the line that has its number.**

    Name,ID,Sire,Sire ID,Dam,Dam ID
    Duke,3,Chief,1,Rose,2
    Ivy,7,Big Duke,3,Lily,6

The bull is `Duke`, and the cow is `Ivy`.

- **Right:** a refusal, since animal 3 is Duke on line 2 and Big Duke on line 3. By the numbers, Ivy is his daughter, at 25%.
- **Seen:** Duke has Ivy at 0%. The plan and its copy have no warning or mark.
- It also joins two cows. In `Name,ID,Sire,Sire ID,Dam,Dam ID / Rex,5,Max,3,Daisy,4 / Max,3,Chief,1,Rose,2 / Daisy,9,Chief,1,Lily,6 / Daisy,4,,,, / Chief,1,,,,` Rex's dam is Daisy 4, whose parents are unknown, so he's 0% by the numbers. She's given Daisy 9's parents, and he gets 12.5%, with no warning or note.

**3. A repeated heading hides a contradiction,** as when two exports are pasted together.

    Animal,Sire,Sire ID,Dam,Dam ID
    Rex,Max,3,Bess,4
    Max,Duke,101,Rose,201
    Animal,Sire,Sire ID,Dam,Dam ID
    Bess,Big Duke,101,Lily,202

- **Right:** Bess's line is refused, as it is without the second heading. By the numbers, Rex is 12.5%.
- **Seen:** Rex is 0%, with no warning.

### For the owner to decide

These follow README.md, or it's silent on them. Each was seen, and could hurt a user.

1. **Should the plan carry every warning, and the note?** With `Rusty, Chief, Hazel / Boone, Rusty (no papers), Fern / Ivy, Boone, Pearl`, Rusty is given his granddaughter Ivy at 0%, in place of 12.5%. The plan and its copy have neither "Counted as unknown" nor "thin records". With `Rusty, U, Hazel / Ivy, U, Pearl`, she's left out at 12.5%, and the plan doesn't say that U was taken for one bull.
2. **Should the plan name the sires that have no line?** A slip in a short name gets no look-alike warning. With `Tex, Chief, Hazel / Ivy, Txe, Pearl`, Tex is given his daughter at 0%, with no warning or mark in the plan. Nor is there a warning for `Cheif` and `Chief (AI)`, or for `same` in place of the sire above.
3. **Should ignored columns of ancestors get a warning?** `Animal,Sire,Dam,MGS / Rex,Duke,Bess,Duke / Duke,?,?,?` says that Rex is 25%, and gives 0% with no warning. Columns such as `Sire's Sire` are dropped in the same way. So is `Sire Tattoo` or `Sire EID`, even where `Sire` is blank or contradicts it.
4. **Should an ignored column with as many parents get a warning?** In `Animal,Tag,Sire,Dam / Rex,50,Max,41 / Max,40,Chief,11 / Bess,41,Chief,12`, sires go by name and dams by tag. Rex is 12.5%, and gets 0% with only the advice to check Bess's spelling. A cow's own bull can be read as the animal too: `Heifer,Sire,Dam,Bull / Ivy,Boone,Pearl,Tex / June,Duke,Fern,Rusty` makes Tex a son of Boone, with no warning about columns.
5. **Should marks that stay in the names be pointed out?** `1. Rex, Max, Bess / 2. Max, Chief, Rose / Bess, Chief, Lily` gives "1. Rex" 0% in place of 12.5%, with only the advice to check the spelling. A bullet that's counted as a cell also gives 0%, though with the warning about columns: `Sire→Dam→Animal→Notes / -→Max→Bess→Rex / -→Chief→Rose→Max / -→Chief→Lily→Bess`.
6. **Should replaced lines outlast their tab?** Open an example over your own lines, and close the tab. The next visit has the example, and nothing to bring back.
7. **Should a chosen animal last while its ancestors are added?** In the ticket's herd, choose Tex and add `Duke, Old, Maud` for his sire. The page turns to Nan, who now has the longest line.
8. **Should a chosen bull override the ceiling or his limit?** The ticket says that the plan puts her with him, and rule 5 that it never exceeds them. In the ticket's herd, `Ivy, Rusty` leaves Ivy out, and the plan says why. *The owner has since decided that he doesn't.*

## 2027-01-08, second review, at 4ce055f

The code is as it was for the review above, so its bugs stand. The notation is the same.

### What was tried

All of it was on the built page, in Chromium.

- 1,200 random edits and clicks, on 100 generated pedigrees. After each, the chart's cards and lines, the lit loop, "Loop alone", the gauge, the loops and the common ancestors were compared with a separate model. All agreed.
- About 4,700 damaged pedigrees and lists, with odd Unicode, quotes and separators. None caused a panic.
- About 85 pedigrees written by hand, mostly with several sheets, repeated titles, shifted cells or a spreadsheet's changes.
- Typing the lists key by key, files with byte order marks or old line ends, the browser's Back, a phone's width and full storage.
- Long tables. Scrolling reaches all of 1,000 cows, and the printout has all of them, and all of 771 common ancestors.
- Pedigrees near the limits whose generations overlap, and herds of up to 26,000 lines. The slowest took 12 seconds.

### Bugs

**1. A second heading that begins with `Heifer` is read as an animal, and a bull is given his own daughter at 0%.**

    Bull,Sire,Dam,Born,Weight
    Duke,Chief,Rose,2018,82
    Heifer,Born,Weight,Sire,Dam
    Bess,2022,71,Duke,Lily

The bull is `Duke`, and the cow is `Bess`.

- **Right:** Bess is left out, since she's Duke's daughter, at 25%, or else line 3 is refused. README.md says that a heading sets the columns until the next one. It allows for a heading with too few known titles, but this one is read properly if the two sheets change places.
- **Seen:** Bess's sire is "2022" and her dam is "71", and Duke has her at 0%. The plan and its copy have no warning or mark. By Duke's own figure there's only the advice to check the spelling of Heifer and Bess.
- `Offspring` in place of `Heifer` does the same. With `Cow`, the plan is right.

**2. A column of mates titled `Bull` is read in place of the one titled `Animal`.** It takes just one mate who also sired a cow on the sheet.

    Animal,Sire,Dam,Bull
    Ivy,Boone,Pearl,Duke
    June,Duke,Pearl,Tex

- **Right:** Ivy and June are the animals, each at 0%, and Tex has no known parents. `Animal` is the title that the page itself asks for, to settle which column is read. Question 4 above had no such column, and neither of README.md's two ways to get the wrong column applies.
- **Seen:** "Inbreeding coefficient of Tex" is 25%, with no warning. With Tex and Ivy in the lists, Ivy "isn't in the pedigree".
- It also refuses a sound pedigree, in which two bulls have each other's daughters. `Animal,Sire,Dam,Bull / Ivy,Boone,Pearl,Duke / June,Duke,Fern,Boone` gives "Duke would be its own ancestor".

**3. A tab can be pasted into the lists, but not typed.** This one is small, since it stops the plan and gives no wrong figure. In the ticket's herd, with the bulls `Rusty / Tex`, type `Nan` among the cows, press Tab and type `Tex`.

- **Right:** Tex is her chosen bull, as he is if `Nan→Tex` is pasted. The ticket and README.md allow a comma or a tab.
- **Seen:** the key types two spaces, and the fault is "“Nan Tex” isn't in the pedigree". A bull's limit goes the same way, as "Rusty 4".

### For the owner to decide

These follow README.md, or it's silent on them. Each was seen, and they're numbered on from those above.

9. **Should a line with more cells than its heading be refused, if the extra one is blank?** In `Animal,Sire,Dam,Notes / "Duke, Jr",Chief,Rose, / Ivy,Duke, Jr,Pearl,` the quotes were forgotten once, so Ivy is by Duke out of "Jr". The plan gives `Duke, Jr` his daughter at 0%, with no warning or mark. Without the Notes column, her line is refused. An unquoted date such as `May 3, 2020` shifts the cells too.
10. **Should `40.0` match `40`, or get the look-alike warning?** Some exports write the parents' numbers so. With `Animal,Sire,Dam / 40,10.0,11.0 / 50,40.0,41.0`, the plan gives bull 40 his daughter 50 at 0%, with no warning or mark.
11. **Should a repeated line fill a gap if its other columns differ?** Ear tags get used again. In `Tag,Born,Sire,Dam / Rex,2016,Max,12 / Max,2013,Duke,Lily / 12,2012,?,? / 12,2024,Duke,Rose / Duke,2010,?,?`, Rex's dam is given the parents of a calf born 8 years after him. He's 12.5% in place of 0%, with no warning or note.
12. **Should more of what's dropped get a warning?** In each of these Rex was meant to be 12.5%, and gets 0% with no warning:
    - a curly ditto mark, in `Rex, Max, Bess / Max, Chief, Rose / Bess, ”, Lily`, though a straight one is refused;
    - a negative number other than -1, in `Rex, Max, Bess / Max, -12, Rose / Bess, -12, Lily`;
    - a line that's taken for a comment though it begins with a parent's name, in `Rex, Max, # Red 12 / # Red 12, Chief, Lily / Max, Chief, Rose`.
13. **Should Clear go ahead if the lines can't be kept?** Open a file of 2.9 MB over your own lines, press Clear and reload. "Bring back my lines" returns the lines from before the file. The page did say at Clear that changes couldn't be saved. At 2 MB it works.
