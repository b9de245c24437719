# Reviews

## 2027-01-07, at 410beeb, after `--cousins`
**No bug found.**

### What I tried
- Seeds 0 to 9,999 of each grade, in books of 50, with nine long names that share initials. None
  failed, and no book took over 4 s. Each answer's hardest step has its grade's stars, and each
  nudge has its question. The longest working is hard 4222, with 32 steps. It fits even with the
  widest names, in 2.1 mm lettering.
- The nine scripts in README.md's table, on 40 to 400 new seeds of each grade, from 770000. The
  reasons were followed for 2,100 more of each grade. All passed.
- 300 puzzles near the largest seed, with their hints and answers, for 20 random lists of awkward
  names: accented, in capitals, in lower case, or like words (So, Or, He, Chair). As Chromium
  measures the ink, no level lettering touches other words or the border. I also read six pages
  by eye, with the ticket's hard 17 and the teaching page's examples among them.
- About 30 odd lists of cousins, and odd seeds, plans and repeated options.
- Odd folder names, a link, a folder or a pipe in a sheet's place, and six runs at once.

### For the owner to decide
I saw each of these. None breaks a rule clearly enough to count as a bug. The likeliest to hurt
comes first.
1. **Twins are refused,** with exit 2, though the ticket allows any age from 1 to 99. The way round
   it prints a wrong age for one of them. This is the open question in NOTES.md.
2. **A new run replaces files that hold something else.** A file's name doesn't show the cousins or
   a book's plan, so `--book hard:1 -s 5` replaces `--book easy:1 -s 5` without a word. If that run
   fails partway, it exits with 1, and leaves the new answers beside the old puzzles. I made it
   fail by putting a folder in the hints' place.
3. **Zoë is refused if its accent is a character of its own,** as it can be in pasted text. NOTES.md
   says so, but the message is a riddle: `the name "Zoë" has to be 2 to 9 letters, from A to Z or
   the accented letters of Latin-1`.
4. **Your own Desmond isn't made smaller to fit his chair,** as other wide names are. Put
   `Desmond:he:41` in Priya's place in the ticket's list, and draw hard 17. On the answer he clears
   the eater's ring by 0.05 mm, and looks as if he touches it.
5. **Ø and O count as different initials,** though Ö and O don't. With `Øyvind:he:12` in Zoë's
   place, hard 17's answer says "Only A, Ø or O could pass from 7 to 9."
6. **A folder whose name isn't UTF-8 is printed wrongly.** With `-s 1 -o $'caf\xe9'` the sheets land
   in the right folder, but the printed paths have another character for the é, and lead nowhere.
