# Reviews

## 2027-01-09, at 8a5633e
Two small bugs. I found no wrong formula, match, mark or tick, no lost work and no panic.

### Bugs
1. **A sketch or an exercise can't be opened through a link in the working folder that leads out of it.**
   - Input: folders `home` and `share` side by side, with an exercise in `share/ex.json`. In `home`, run
     `ln -s ../share class`, and then `molsketch --exercise class/ex.json --print`.
   - Right answer: the key is printed, since the user named that file and may read it. The same file
     opens through the same link from another folder, as `../home/class/ex.json`.
   - What it did: exit 1, with "Limits: denied a read…", advice to edit package.stet, and "can't open
     the exercise: "class/ex.json": access is denied". A sketch (`molsketch class/mine.json`), a link to
     the file itself and an absolute path through the link are refused too. So a student can't use a link
     to the class's shared folder. Nothing is lost.
2. **A molecule's number can cover another molecule's diagonal bond on the pad.**
   - Input: on an empty sketch, `3` `→` `↓` `n`, then `→` `o` eight times, `←` nine times, and `o`.
   - Right answer: #1 (CHN) still has its triple bond, `╲╲╲`, as it had before the last key.
   - What it did: it shows `#10╲╲`, a double bond. In the same spot, `#100` hides a single bond
     altogether. The list and its formulas stay right.

### For the owner to decide
NOTES.md or README.md allows each of these, but they could mislead a student.
- **A bond may run through a carbon that it doesn't join, and a skeleton then reads as another
  molecule.** `Space` `↓` `↓` `←` `←` `↓` `↓` `Space` `1` `→` `→` `↑` `↑` `↑` `↑` `Enter` `k` is
  cycloheptane, but its closing bond goes through the middle dot, on the screen and on the page. It looks
  like two four-rings that share a carbon, and no "CH₂" is left to say otherwise. On the page, this
  happens in 212 of the 9,252 ways to draw a chain of 5 to 9 carbons with the pen and join its ends.
- **Three curves on one chain can merge.** On a straight hexane, join carbons 1 and 6, 2 and 5, and
  3 and 6. Two of the curves run together, so their ends are hard to pair up.
- **A hunt for the molecule at the cursor may not include that molecule.** Draw DMSO, (CH₃)₂S=O, and
  press `a` `Enter`. It says "Found 0 of 7", and nothing says that a sulfur with four bonds doesn't count.
- **Four benzene stamps can give C₁₆H₁₂ in place of pyrene,** with no warning, if the two middle rings go
  first. The history calls this settled.

### What I tried
- Matching: 3,000 random small molecules with drawn hydrogens, overloaded atoms and each valence of S and
  P, against a separate brute-force model. Every "same as", "resonance of" and "isomer of" agreed.
- Hunts: twelve formulas against a separate count, including C₆H₆ (212), C₆ (15) and C₂HFOP₂ (184). All
  agreed, and the one with 411 isomers was refused. Also odd spellings, and a hint's picture ten atoms tall.
- 240 runs of several hundred random keys, in bursts and with random resizing. Each ended cleanly on Ctrl-C, and
  left a sketch that opens. Also typing ahead through dialogs, pasting, and the help at 80 by 24.
- Printing 4,000 random skeletons with long bonds. Every carbon had its dot, and no bond left its figure.
- Files: cut short, empty, with a byte order mark, piped in, replaced while open, in a missing folder and
  behind links. Also closing the terminal straight after an edit, odd titles, and exporting over a file.
- I had no browser, so I checked pages by their coordinates.

## 2027-01-09, at 782734b
A second review of the same code, which looked where the first didn't. One more small bug. I found no
wrong formula, match, tick or hint, no lost work and no panic.

### Bugs
1. **A printed figure can cut a curved bond in two.**
   - Input: on an empty sketch, `Space` `→` `→` `→` `→` `Space`, `1` `←` `←` `←` `←`, `1` `→` `→` `Enter`,
     `←` `1` `→` `→` `Enter`. That's a row of five carbons, with 1 also joined to 5 and 3, and 2 to 4. Then
     press `P` and save the page.
   - Right answer: the bond from 1 to 5 is one unbroken curve, as it is on the pad, since the page should
     show the molecule that its caption names (C₅H₆).
   - What it did: the curve leaves the top of the figure, whose `viewBox` is `0 0 316 84`, and reaches
     y = -4.4. Its middle 120 pixels, about half of it, are outside, so what's left is two stubs that join
     nothing. There's no warning. `--print` does the same. A curve left its figure in 244 of 2,622 straight
     chains with one to three extra bonds, but in only 1 of 30,000 random small drawings with one or two.

### For the owner to decide
- **An edit made just before Ctrl-Z isn't in the file while the pad is suspended.** Press `c`, wait, press
  `o`, and then Ctrl-Z within half a second. `molsketch --print` then gives CH₄ in place of H₂O, with no
  warning. Nothing is lost: it's saved after `fg`, `kill` or closing the terminal.
- **The list of targets jumps back to its top after each ring.** With `--isomers C7H12`, press `]` four
  times, and then `r` `Enter`. A student who's far down a long hunt has to scroll again after every stamp.
- **The pad can't read a formula that it wrote.** `C₅H₁₂`, pasted into the question that `a` asks, gets
  "the formula can't be read", with nothing to say that the subscripts are why.
- **The first review's gap on pyrene is wider than NOTES.md says.** Coronene's seven benzene stamps gave
  C₂₄H₁₄ in place of C₂₄H₁₂ in 16 of 60 random orders, again with no warning.

### What I tried
- Hints: the words for 300 random exercises, with drawn hydrogens, S and P, against a separate model.
- Hunts: five keys (576 targets) read back off the page, turned and opened as sketches. Each found them all.
- Stamping: 400 random clusters of benzene rings, against rule 7 and a separate search for a double bond
  for every atom. Also a sheet of 225 rings.
- Pictures: in 14 hunts and 12,000 small drawings, changing or removing any one bond changed the picture, in
  both views. On 30,000 printed figures, no bond ran under a label except as NOTES.md allows.
- Speed: forms of C₆₀, fluorocarbons of 1,500 atoms, regular cages and 1,500 pen strokes were all quick.
  Only a pair of 210-atom graphs that are built to defeat matching was slow, at 9 seconds.
- The terminal: suspending and then resuming, killing or hanging up, 40 by 12, `TERM=dumb`, `LANG=C`,
  `NO_COLOR`, redirected output, and Home, End and Tab on the pad and in dialogs.
- Names: each order and spelling of the options, titles that are the names of widgets or have control
  characters, a sketch that's a link within its folder, and exporting onto a folder, a pipe or a link.
- I had no browser either, so the bug above was seen in the page's coordinates.
