# Notes

## Open questions
None.

## Rules that must always hold
1. "Same as" and `✓` appear only if elements and bonds match, atom for atom. The same molecule is always
   recognized, however I place, bend, turn or mirror it.
2. Resonance forms are one compound, however they're placed. They're never called isomers or counted
   twice, whether as "different" molecules or as targets.
3. The formula counts every atom, including the hydrogens that I didn't draw.
4. An atom with more bonds than the element table allows is always marked, in either view, and no
   other atom is.
5. A target counts as found exactly when I've drawn it or a resonance form of it. One molecule never
   answers two targets, and drawing it twice doesn't count twice.
6. My work isn't lost: what's saved comes back as it was, every edit can be undone, and no other
   file is replaced without asking me.
7. Stamping never changes the hydrogens of an atom outside the new ring.
8. A hunt's targets are exactly the compounds that have its formula, with every atom at its lowest
   valence. None is missing, none is there twice, and none is overloaded or in pieces.
9. A hint is true of a target that I haven't found, and copying its picture finds that target.
10. Hunts and hints never put anything of their own in my sketch, or tick a target for me.
11. The view changes only how drawings look. Formulas, captions, ticks, and saved sketches and exercises
    are the same in both views.
12. I can see every carbon in a skeleton, even in the middle of a straight chain. If one of `m`'s numbers
    is so long that it reaches a dot, the dot shows over its end.
13. In a skeleton, a bond touches only the dots that it joins. On the screen, a diagonal that ends at a dot
    is drawn in Braille specks, so that it reaches the dot. A bond that would pass close to another atom,
    whether that's a dot or a label, swings wider or winds between the atoms, so `k` may change its path.
    It crosses other bonds if it has to, and runs along one only if it finds no other way. Between two
    atoms that are side by side, it may clip the last character of a label such as NH₂.
14. A printed figure holds every bond and label whole, in either view.
15. A molecule's number never covers a bond, a label or another number, and is never cut short. Numbers
    follow the order of drawing, so erasing a molecule renumbers those after it. On the pad, a number
    goes above the first atom in the molecule's top row, and shows only if that atom does. If that spot
    isn't free, it goes above another of its atoms, or else below one, or else to one side, but never
    toward a neighboring atom that's below or to the side. With no such spot, only the list has it.
16. Any formula that the pad lists is treated just as it is when I type it with plain digits.

## Other rules
### Atoms and formulas
- Atoms have no charges, so the nitrogen in ammonium or a nitro group is marked as overloaded.
- Sulfur's valences are 2, 4 and 6, and phosphorus's are 3 and 5. Hydrogens fill up to the next one.
- An overloaded atom may be drawn, saved and printed. It gets no hydrogens.
- Formulas are in Hill order, so ammonia is H₃N and hydrogen chloride is ClH.
- `m` numbers only exact duplicates, and only on the pad, so a skeletal page or hint's picture has its
  dots even while `m` is on.

### Drawing
- A bond may join any two atoms. It curves around the atoms that are in its way. In the usual view,
  a slanting bond with atoms close on both sides may still run under a label. If two curves would touch
  away from their ends, the shorter takes its other side, or else the longer does, so long as no label
  or curve is in the way there. More crowded curves may still overlap.
- A ring shares the atoms and bonds that it lands on. Whenever it can, benzene gives one double bond
  to each of its atoms that has no multiple bond, even if that overloads the atom. Every other atom,
  in the ring or outside it, keeps its total of bonds, and triple bonds stay. It shifts only the
  double bonds that it has to, and prefers those nearby. If it can't be done, nothing shifts, and it
  takes the one alternation that adds the most double bonds between atoms that have no multiple bond.
- Pyrene's four rings give C₁₆H₁₂ in the 8 orders that leave a CH₂ outside the last ring, by rule 7.
  Stamping either middle ring last always gives C₁₆H₁₀. The same can happen in a larger cluster, such as
  coronene, whose seven rings give C₂₄H₁₄ in place of C₂₄H₁₂ in some orders.
- A bond, ring or move that isn't finished shows in the formulas, but isn't saved and doesn't answer
  a target. Exporting, `a` and `w` finish it, and lift the pen. `q` finishes it too, but drops one
  that's past the sheet's edge and still quits. Esc, Ctrl-C and signals drop it. While it shows, a
  target's tick leaves out the molecule's number, which the edit may change.
- Undo reaches back to when the program was started.
- The sheet ends a billion steps from where the first drawing starts.

### Exercises, hunts and hints
- An exercise needs at least one molecule, and no overloaded atom. Solving it never changes its file. Its
  answers aren't secret, since anyone who has the file can print them.
- A formula is written either as the element table writes its symbols or all in lower case, so `SiH4`
  and `HCL` can't be read. Spaces around it are ignored. If several refusals apply, the first of these
  is given: it can't be read, has too many atoms, fits no molecule, or has too many isomers.
- The question that `a` asks always starts empty. After a refusal, it keeps what was typed.
- A hunt's targets with fewer rings come first, and a double or triple bond isn't a ring. Then those
  without a ring go by their longest carbon chain, and the others by their smallest ring, larger first.
  Ties come in the same order on every run.
- A hint is about the panel's first `○`, even if that's scrolled out of sight. The panel has a row for
  each formula, so in an exercise that may not be the first missing target that the teacher drew.
- Any key closes a hint's picture and does nothing else, except that Ctrl-C quits and Ctrl-Z suspends.
  A picture that doesn't fit the screen is never cut: its box says so instead.
- A hunt's pictures fit at 80 by 24. Their bonds are straight, and pass under no label. Bonds cross
  only if there are two rings or more. With no ring, a longest carbon chain runs straight across.

### Files
- `--print` takes only one of a sketch, an exercise and a formula.
- If another program changes the sketch's file, the pad stops saving, and says so at the next edit or
  on quitting. A file that was removed is made again then. If the sketch was only viewed, quitting
  writes nothing.
- A sketch that can't be saved on quitting goes to rescued-N.json in the working folder, or else to
  standard output.
- A file behind a link that leads out of the working folder is refused for that reason, even if it's
  missing. If its path reaches the working folder through another link, outside it, the pad can't see
  that, and says only "access is denied".
