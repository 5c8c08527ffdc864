# Reviews

## 2027-01-09, at 8a5633e
Two small bugs. I found no wrong formula, match, mark or tick, no lost work and no panic.

### Bugs
1. **A sketch or an exercise can't be opened through a link in the working folder that leads out of it.**
   - Input: folders `home` and `share` side by side, with an exercise in `share/ex.json`. In `home`, run
     `ln -s ../share class`, and then `molsketch --exercise class/ex.json --print`.
   - Right answer: the key is printed, since the user named that file and may read it. The same file
     opens through the same link from another folder, as `../home/class/ex.json`.
   - What it did: exit 1, with "Limits: denied a read…", advice to edit package.stet, and "can't open
     the exercise: "class/ex.json": access is denied". A sketch (`molsketch class/mine.json`), a link to
     the file itself and an absolute path through the link are refused too. So a student can't use a link
     to the class's shared folder. Nothing is lost.
2. **A molecule's number can cover another molecule's diagonal bond on the pad.**
   - Input: on an empty sketch, `3` `→` `↓` `n`, then `→` `o` eight times, `←` nine times, and `o`.
   - Right answer: #1 (CHN) still has its triple bond, `╲╲╲`, as it had before the last key.
   - What it did: it shows `#10╲╲`, a double bond. In the same spot, `#100` hides a single bond
     altogether. The list and its formulas stay right.

### For the owner to decide
NOTES.md or README.md allows each of these, but they could mislead a student.
- **A bond may run through a carbon that it doesn't join, and a skeleton then reads as another
  molecule.** `Space` `↓` `↓` `←` `←` `↓` `↓` `Space` `1` `→` `→` `↑` `↑` `↑` `↑` `Enter` `k` is
  cycloheptane, but its closing bond goes through the middle dot, on the screen and on the page. It looks
  like two four-rings that share a carbon, and no "CH₂" is left to say otherwise. On the page, this
  happens in 212 of the 9,252 ways to draw a chain of 5 to 9 carbons with the pen and join its ends.
- **Three curves on one chain can merge.** On a straight hexane, join carbons 1 and 6, 2 and 5, and
  3 and 6. Two of the curves run together, so their ends are hard to pair up.
- **A hunt for the molecule at the cursor may not include that molecule.** Draw DMSO, (CH₃)₂S=O, and
  press `a` `Enter`. It says "Found 0 of 7", and nothing says that a sulfur with four bonds doesn't count.
- **Four benzene stamps can give C₁₆H₁₂ in place of pyrene,** with no warning, if the two middle rings go
  first. The history calls this settled.

### What I tried
- Matching: 3,000 random small molecules with drawn hydrogens, overloaded atoms and each valence of S and
  P, against a separate brute-force model. Every "same as", "resonance of" and "isomer of" agreed.
- Hunts: twelve formulas against a separate count, including C₆H₆ (212), C₆ (15) and C₂HFOP₂ (184). All
  agreed, and the one with 411 isomers was refused. Also odd spellings, and a hint's picture ten atoms tall.
- 240 runs of several hundred random keys, in bursts and with random resizing. Each ended cleanly on Ctrl-C, and
  left a sketch that opens. Also typing ahead through dialogs, pasting, and the help at 80 by 24.
- Printing 4,000 random skeletons with long bonds. Every carbon had its dot, and no bond left its figure.
- Files: cut short, empty, with a byte order mark, piped in, replaced while open, in a missing folder and
  behind links. Also closing the terminal straight after an edit, odd titles, and exporting over a file.
- I had no browser, so I checked pages by their coordinates.
