# Reviews

## 2027-01-07, at 410beeb, after `--cousins`
**No bug found.**

### What I tried
- Seeds 0 to 9,999 of each grade, in books of 50, with nine long names that share initials. None
  failed, and no book took over 4 s. Each answer's hardest step has its grade's stars, and each
  nudge has its question. The longest working is hard 4222, with 32 steps. It fits even with the
  widest names, in 2.1 mm lettering.
- The nine scripts in README.md's table, on 40 to 400 new seeds of each grade, from 770000. The
  reasons were followed for 2,100 more of each grade. All passed.
- 300 puzzles near the largest seed, with their hints and answers, for 20 random lists of awkward
  names: accented, in capitals, in lower case, or like words (So, Or, He, Chair). As Chromium
  measures the ink, no level lettering touches other words or the border. I also read six pages
  by eye, with the ticket's hard 17 and the teaching page's examples among them.
- About 30 odd lists of cousins, and odd seeds, plans and repeated options.
- Odd folder names, a link, a folder or a pipe in a sheet's place, and six runs at once.

### For the owner to decide
I saw each of these. None breaks a rule clearly enough to count as a bug. The likeliest to hurt
comes first.
1. **Twins are refused,** with exit 2, though the ticket allows any age from 1 to 99. The way round
   it prints a wrong age for one of them. This is the open question in NOTES.md.
2. **A new run replaces files that hold something else.** A file's name doesn't show the cousins or
   a book's plan, so `--book hard:1 -s 5` replaces `--book easy:1 -s 5` without a word. If that run
   fails partway, it exits with 1, and leaves the new answers beside the old puzzles. I made it
   fail by putting a folder in the hints' place.
3. **Zoë is refused if its accent is a character of its own,** as it can be in pasted text. NOTES.md
   says so, but the message is a riddle: `the name "Zoë" has to be 2 to 9 letters, from A to Z or
   the accented letters of Latin-1`.
4. **Your own Desmond isn't made smaller to fit his chair,** as other wide names are. Put
   `Desmond:he:41` in Priya's place in the ticket's list, and draw hard 17. On the answer he clears
   the eater's ring by 0.05 mm, and looks as if he touches it.
5. **Ø and O count as different initials,** though Ö and O don't. With `Øyvind:he:12` in Zoë's
   place, hard 17's answer says "Only A, Ø or O could pass from 7 to 9."
6. **A folder whose name isn't UTF-8 is printed wrongly.** With `-s 1 -o $'caf\xe9'` the sheets land
   in the right folder, but the printed paths have another character for the é, and lead nowhere.

## 2027-01-07, at 4a34453, a second look
**No bug found.** The code is the same as in the review above, so I looked where that one didn't.

### What I tried
- Seeds 100,000 to 104,999 of each grade, in books of 50:
  - Without `--cousins`, every file is byte for byte what 29a0b04 saves, from before that option.
  - A new solver read the printed habits and tried every seating. Just one fits each puzzle, and
    it's the answer's, with the same eater's chair.
  - No label on the table, slanted or level, touches a bowl, an arrow or another label.
  - No two puzzles have the same seating and route.
- 1,625 pages drawn in Chromium at 8 dots to the millimeter, about half of them with my own lists of
  wide, tall or long-tailed names. No ink of a word meets another word, or any line or arrow.
- I sorted the sentences of the cases in 600 medium and hard puzzles' reasons into 34 shapes, and
  read one of each. None was false.
- A save that's cut short by a limit on file size leaves that file as it was, and exits with 1. With
  standard output full or closed, both sheets are still saved. It says that it couldn't write its
  output, and exits with 101.
- `--out` with `..` after a link, with a broken or looping link, and from a deleted folder. A list
  of cousins in other locales, in Latin-1 bytes, with spaces, and with a carriage return.

### For the owner to decide
I saw each of these. They come on top of the six above, and the likeliest to hurt comes first.
1. **About one puzzle in 30 tells you at a glance who ate it.** In medium 31, Juno "Passes to
   whoever sits in chair 1." The plate starts there, so Juno has to be the eater. Of the 15,000
   puzzles, 310 have that habit. In 195 more, a given name does the same: in hard 100261, Gita is
   shown in chair 2, and Bruna passes to whoever sits on Gita's right. NOTES.md says that the sheet
   doesn't give the answer away, and keeps the eater's name off the plan. I don't count it as a
   bug, since it's a fair deduction, and the seating is still to be found.
2. **Two cousins with one name are refused,** with exit 2, though the ticket doesn't rule them out,
   and cousins are often named after the same grandparent. Put `Tom:he:15` in Mina's place in the
   ticket's list. NOTES.md has this as a rule and not as a question. A name can't have a space, a
   figure or a full stop, so the way round it is a nickname, or something like TomB.
3. **The lettering fits only where Helvetica, Arial or Liberation Sans is installed,** and README.md
   doesn't say so. I opened hard 17's answer in Chromium with only the DejaVu typefaces. The words at
   the top run through the border, and in step 5 "Boris in 5" is printed over the 8 of "from 5 to 8".
   Measured in DejaVu Sans, the teaching page's columns run into each other too.
4. **A case in the reasons can say the same thing twice.** Step 17 of hard 2010 has "Then Chen is
   in 1. That puts Chen in 1." It's true, but reads like a misprint. Four cases in the 600 puzzles
   have a sentence that begins "That puts".
