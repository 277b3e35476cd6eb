# Reviews

## 2027-01-08, at fbeb683

" / " separates lines, → is a tab, and the ceiling is 6.25.

### What was tried

All of it was on the built page, in Chromium.

- 250 generated herds, with up to 6 bulls and 22 cows, limits, ceilings and chosen bulls, were compared with a separate exact model. The table, the plan, its reasons and a selected calf's loops all agreed.
- About 100 odd pedigrees and lists: headings, marks, quotes, repeats, circles and words for unknown.
- The limits on animals, generations, bulls and cows, and one past each. No input took over 5 seconds, including a herd of 20,000 lines.
- Editing under a selected pair or a lit loop, Clear and bringing back, reloads, two tabs, files that are cut short or aren't UTF-8, and printing to PDF.

### Bugs

All three break README.md's rule that a line is refused "if names are read and the numbers contradict them".

**1. With numbers under `Sire #`, a bull is given his own daughter at 0%.**

    Animal,Reg #,Sire,Sire #,Dam,Dam #
    Duke,101,Chief,1,Fern,2
    Rose,7,Duke,101,Lily,3
    Bess,8,Big Duke,101,Pearl,4

The bull is `Duke`, and the cows are `Rose / Bess`.

- **Right:** line 4 is refused, since sire 101 has two names. It is, if the title is `Sire No.`. By the numbers, both cows are Duke's daughters, at 25%.
- **Seen:** Rose is left out, but Duke has Bess at 0%. The plan and its copy have no warning, and no "thin records".
- It also joins two bulls. `Animal,Sire,Sire #,Dam,Dam # / Rex,Max,3,Bess,4 / Max,Duke,101,Rose,201 / Bess,Duke,102,Lily,202 / Duke,?,,?,` gives Rex 12.5%, with no warning or note. Under `Sire ID` it's refused.

**2. A parent's name may contradict the line that has its number.**

    Name,ID,Sire,Sire ID,Dam,Dam ID
    Duke,3,Chief,1,Rose,2
    Ivy,7,Big Duke,3,Lily,6

The bull is `Duke`, and the cow is `Ivy`.

- **Right:** a refusal, since animal 3 is Duke on line 2 and Big Duke on line 3. By the numbers, Ivy is his daughter, at 25%.
- **Seen:** Duke has Ivy at 0%. The plan and its copy have no warning or mark.
- It also joins two cows. In `Name,ID,Sire,Sire ID,Dam,Dam ID / Rex,5,Max,3,Daisy,4 / Max,3,Chief,1,Rose,2 / Daisy,9,Chief,1,Lily,6 / Daisy,4,,,, / Chief,1,,,,` Rex's dam is Daisy 4, whose parents are unknown, so he's 0% by the numbers. She's given Daisy 9's parents, and he gets 12.5%, with no warning or note.

**3. A repeated heading hides a contradiction,** as when two exports are pasted together.

    Animal,Sire,Sire ID,Dam,Dam ID
    Rex,Max,3,Bess,4
    Max,Duke,101,Rose,201
    Animal,Sire,Sire ID,Dam,Dam ID
    Bess,Big Duke,101,Lily,202

- **Right:** Bess's line is refused, as it is without the second heading. By the numbers, Rex is 12.5%.
- **Seen:** Rex is 0%, with no warning.

### For the owner to decide

These follow README.md, or it's silent on them. Each was seen, and could hurt a user.

1. **Should the plan carry every warning, and the note?** With `Rusty, Chief, Hazel / Boone, Rusty (no papers), Fern / Ivy, Boone, Pearl`, Rusty is given his granddaughter Ivy at 0%, in place of 12.5%. The plan and its copy have neither "Counted as unknown" nor "thin records". With `Rusty, U, Hazel / Ivy, U, Pearl`, she's left out at 12.5%, and the plan doesn't say that U was taken for one bull.
2. **Should the plan name the sires that have no line?** A slip in a short name gets no look-alike warning. With `Tex, Chief, Hazel / Ivy, Txe, Pearl`, Tex is given his daughter at 0%, with no warning or mark in the plan. Nor is there a warning for `Cheif` and `Chief (AI)`, or for `same` in place of the sire above.
3. **Should ignored columns of ancestors get a warning?** `Animal,Sire,Dam,MGS / Rex,Duke,Bess,Duke / Duke,?,?,?` says that Rex is 25%, and gives 0% with no warning. Columns such as `Sire's Sire` are dropped in the same way. So is `Sire Tattoo` or `Sire EID`, even where `Sire` is blank or contradicts it.
4. **Should an ignored column with as many parents get a warning?** In `Animal,Tag,Sire,Dam / Rex,50,Max,41 / Max,40,Chief,11 / Bess,41,Chief,12`, sires go by name and dams by tag. Rex is 12.5%, and gets 0% with only the advice to check Bess's spelling. A cow's own bull can be read as the animal too: `Heifer,Sire,Dam,Bull / Ivy,Boone,Pearl,Tex / June,Duke,Fern,Rusty` makes Tex a son of Boone, with no warning about columns.
5. **Should marks that stay in the names be pointed out?** `1. Rex, Max, Bess / 2. Max, Chief, Rose / Bess, Chief, Lily` gives "1. Rex" 0% in place of 12.5%, with only the advice to check the spelling. A bullet that's counted as a cell also gives 0%, though with the warning about columns: `Sire→Dam→Animal→Notes / -→Max→Bess→Rex / -→Chief→Rose→Max / -→Chief→Lily→Bess`.
6. **Should replaced lines outlast their tab?** Open an example over your own lines, and close the tab. The next visit has the example, and nothing to bring back.
7. **Should a chosen animal last while its ancestors are added?** In the ticket's herd, choose Tex and add `Duke, Old, Maud` for his sire. The page turns to Nan, who now has the longest line.
8. **Should a chosen bull override the ceiling or his limit?** The ticket says that the plan puts her with him, and rule 5 that it never exceeds them. In the ticket's herd, `Ivy, Rusty` leaves Ivy out, and the plan says why.
