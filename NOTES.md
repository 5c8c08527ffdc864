# Notes

## Open questions
- **Should the two ways of alternating a benzene ring count as one molecule?** The spec says that
  bonds must match, so they don't: 1,2-dimethylbenzene with a double bond between its two
  substituted carbons differs from the one with a single bond there. A chemist would call them the
  same.
- **Should cis and trans forms, or mirror images, differ?** The spec says that position doesn't
  matter, so they count as the same.
- **What does "print" mean in a terminal program?** Here it writes a page that any browser can
  print. It doesn't talk to a printer.

## Rules that must always hold
1. Two drawings are called the same only if their elements and bonds match, atom for atom.
2. The same molecule is always recognized, however I place, bend, turn or mirror it.
3. The formula counts every atom, including the hydrogens that I didn't draw.
4. An atom with more bonds than the element table allows is always marked, and no other atom is.
5. A target is ticked off only when I've drawn it, and drawing it twice doesn't count twice.
6. My work isn't lost: what's saved comes back as it was, every edit can be undone, and no other
   file is replaced without asking me.
