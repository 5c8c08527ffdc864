# Notes

## Open questions
- **Should the two ways of alternating a benzene ring count as one molecule?** The spec says that
  bonds must match, so they don't: 1,2-dimethylbenzene with a double bond between its two
  substituted carbons is called an isomer of the one with a single bond there, and doesn't tick it off
  as a target. A chemist would call them the same.
- **Should cis and trans forms, or mirror images, differ?** The spec says that position doesn't
  matter, so they count as the same.
- **What does "print" mean in a terminal program?** Here it writes a page that any browser can
  print. It doesn't talk to a printer.
- **Should stamping benzene rearrange double bonds that are already there?** It doesn't, and it adds
  its own in just one alternation. So stamping a ring between two others gives C₁₄H₁₂, where stamping
  the three in a row gives anthracene, C₁₄H₁₀. Across two facing C=O groups it gives C₆H₆O₂, and not
  quinone. The formula is right for what's shown.
- **Should quitting keep a ring or bond that's shown but not finished?** It's dropped without a word,
  so `r` `b` `q` saves nothing, though the list showed C₆H₆.
- **Should an exercise's answers be hidden from students?** They aren't: anyone who has its file can
  print them.

## Rules that must always hold
1. Two drawings are called the same only if their elements and bonds match, atom for atom.
2. The same molecule is always recognized, however I place, bend, turn or mirror it.
3. The formula counts every atom, including the hydrogens that I didn't draw.
4. An atom with more bonds than the element table allows is always marked, and no other atom is.
5. A target is ticked off only when I've drawn it, and drawing it twice doesn't count twice.
6. My work isn't lost: what's saved comes back as it was, every edit can be undone, and no other
   file is replaced without asking me.

## Other rules
- Atoms have no charges, so the nitrogen in ammonium or a nitro group is marked as overloaded.
- Sulfur's valences are 2, 4 and 6, and phosphorus's are 3 and 5. Hydrogens fill up to the next one.
- An overloaded atom may be drawn, saved and printed. It gets no hydrogens.
- A drawn hydrogen counts the same as an implied one.
- Formulas are in Hill order, so ammonia is H₃N and hydrogen chloride is ClH.
- Molecules are numbered in the order they were drawn, so erasing one renumbers those after it.
- A bond may join any two atoms. It curves around the atoms that are in its way. Only a slanting bond
  with atoms close on both sides may still run under a label. Two curved bonds may overlap.
- A ring shares the atoms and bonds that it lands on. Benzene adds a double bond only between atoms
  that have no multiple bond yet.
- A bond, ring or move that isn't finished shows in the formulas, but isn't saved and doesn't answer
  a target. Quitting drops it, and exporting finishes it. While it shows, a target's tick leaves out
  the molecule's number, which the edit may change.
- Undo reaches back to when the program was started.
- An exercise needs at least one molecule, and no overloaded atom. A molecule that the teacher drew
  twice is one target. Solving an exercise never changes its file.
- `--print` refuses a sketch and an exercise together.
- If another program changes the sketch's file, the pad stops saving, and says so at the next edit or
  on quitting. A file that was removed is made again then. If the sketch was only viewed, quitting
  writes nothing.
- A sketch that can't be saved on quitting goes to rescued-N.json in the working folder, or else to
  standard output.
- The sheet ends a billion steps from where the first drawing starts.
