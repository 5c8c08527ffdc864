# Molecule Sketch Pad

This is a pad for drawing molecules in a terminal, for chemistry students and their teachers. You draw
atoms, bonds and rings, and it fills in the hydrogens and the formulas. It tells you when you've drawn
the same molecule twice, however you've bent it. A teacher can set exercises and print the drawings.

## A first sketch
You need a UTF-8 terminal, ideally 80 by 24 or larger. Build the pad, and start it on a new file:

    stet build -o tmp/molsketch
    tmp/molsketch pentanes.json

`Space` puts the pen down or lifts it. The arrows move the cursor, and draw a chain of carbons while the
pen is down. Press these keys to draw five carbons in three ways:

1. `Space` `→` `→` `→` `→` `Space` draws a straight chain.
2. `↓` `←` `←` `←` `←` moves to the next row, and `Space` `→` `↓` `→` `→` `Space` draws a bent chain.
3. `↓` `←` `←` `←` moves on again, and `Space` `→` `↓` `↑` `→` `→` `Space` draws a branched chain.

The top of the screen then says that the bent chain is nothing new, and that the branched one is an isomer:

    ╭ Molecule Sketch Pad ───────────────────────────╮╭ 3 drawn, 2 different ──────╮
    │                                                ││#1 C₅H₁₂                    │
    │ ·    ·    ·    ·    ·    ·    ·    ·    ·      ││#2 C₅H₁₂ same as #1         │
    │      #1                                        ││#3 C₅H₁₂ isomer of #1       │
    │ ·    CH₃──CH₂──CH₂──CH₂──CH₃  ·    ·    ·      ││                            │
    │      #2                                        ││                            │
    │ ·    CH₃──CH₂  ·    ·    ·    ·    ·    ·      ││                            │
    │           │                                    ││                            │
    │ ·    ·    CH₂──CH₂──CH₃  ·    ·    ·    ·      ││                            │
    │      #3                                        ││                            │
    │ ·    CH₃──CH───CH₂──CH₃  ·    ·    ·    ·      ││                            │
    │           │                                    ││                            │
    │ ·    ·    CH₃  ·    ·    ·    ·    ·    ·      ││                            │

Press `?` for all of the keys and the element table, and `q` to quit. The sketch is saved as you draw, in
the file that you name or else in sketch.json.

## Drawing and comparing
Letters place atoms, digits start bonds, and `r` opens a palette of rings. Try these on an empty spot:

- `1` `→` `2` `↑` `→` `o` draws ethanal, with a single bond and then a double bond that ends at an oxygen.
- `o` `1` `→` `r` `b` `Enter` draws phenol, with benzene from the palette.

`m` numbers the atoms that match in duplicates. `g` grabs an atom, so that you can bend a molecule
and see that it stays the same. An atom with too many bonds turns red and gets a `!`. A drawn hydrogen
counts the same as an implied one. Cis and trans forms count as the same, and so do mirror images.

Two molecules are *resonance forms* if they aren't the same, but their atoms, hydrogens included, pair
up with equal elements, neighbors and totals of bonds. So they differ only in where the multiple bonds
lie, as the two ways of alternating the ring of 1,2-dimethylbenzene do. This holds for rings of any
size, and not just for benzene. The pad says "resonance of #1", and counts them as one compound.

## Exercises and printing
To set an exercise, draw the target molecules, press `E` and type a title, such as Pentanes. That saves
Pentanes.exercise.json in the working folder. A student sees only the targets' formulas, and each is
ticked off when she draws it, with `✓`, or with `≈` if she has drawn only a resonance form of it:

    tmp/molsketch my-answers.json --exercise Pentanes.exercise.json

`P` saves the drawings as an HTML page, which you print from a browser. `--print` writes such a page to
standard output, for a sketch or for an exercise's answer key:

    tmp/molsketch my-answers.json --print > answers.html
    tmp/molsketch --exercise Pentanes.exercise.json --print > key.html

## Hunts and hints
Press `a` and type a formula, such as `C5H12`, `CH3CH2OH` or `c4h10o`, to hunt for all of its isomers.
The pad works them out, and ticks them off as it does an exercise's targets. With nothing typed, Enter
takes the formula of the molecule at the cursor, or ends the hunt if there's none. A hunt isn't saved,
and can't be started in an exercise. You can also start one, or print its key, from the command line:

    tmp/molsketch my-answers.json --isomers C5H12
    tmp/molsketch --isomers C5H12 --print > key.html

- A formula may have at most 10 atoms besides hydrogen, and at most 250 isomers. It has only symbols
  from the element table and their counts, with no brackets. A count may have subscript digits, so you
  can paste a formula such as C₅H₁₂, but it can't have superscripts.
- The targets are all the compounds with that formula, stable or not, in which each atom has its lowest
  valence. So sulfur has 2 bonds, and phosphorus has 3.
- Cis and trans forms count once, and so do mirror images and resonance forms.

In a hunt or an exercise, `w` describes the first target that's missing, by its rings or its longest
carbon chain. Press `w` again for its picture, which you then have to draw yourself. `[` and `]` scroll
a long list of targets.

## The skeletal view
`k` switches between the usual view and the skeletal one, in which each carbon that has a bond is a
plain dot, as in a textbook:

    CH₃──CH₂──OH      ●────●────OH

A carbon with no bond is still CH₄, and one with too many is still a red `C!`. Every other element keeps
its label, and so does a hydrogen that you drew. The status line gives the hydrogens of the atom at the
cursor, and the atoms that `m` numbers look the same in both views. A bond keeps clear of every dot that
it doesn't join, so it may wind between them and cross other bonds.

The view applies to the pad, to an edit that isn't finished, to a hint's picture and to the page that `P`
saves. It changes only how drawings look, so `k` isn't an edit or a step to undo. It isn't saved: the pad
starts in the usual view unless it's given `--skeletal`, which works with any `--print` too:

    tmp/molsketch pentanes.json --skeletal
    tmp/molsketch --isomers C4H10O --print --skeletal > key.html

## Files behind links
The pad won't follow a link in the working folder that leads out of it. To open a sketch or an exercise
that's behind one, give the file's real path, such as `../share/ex.json` in place of `class/ex.json`. The
refusal says so, below a line that starts with "Limits:", which you can ignore.

## What's proved and what's only tested
A rule that's proved holds for every input, and one that's only tested has been tried on many. The proofs
are about the answers that the pad works out, and none says that it can't hang or panic. Three things are
only tested, whichever rule they serve:
- Answers are written out correctly, as in CH₃ or C₂H₆O, and put on the screen or the page.
- Molecules are listed in the order you drew them. Below, "earlier" and "first" go by that list.
- Each key starts the action that it should. That's proved only for `k`.

### Molecules and formulas
- **Proved:** Every bond joins two different atoms, and both count it, even in a sketch read from an edited
  file. Each atom is in exactly one molecule, with all of its bonds, and each molecule hangs together. An
  atom gets the fewest hydrogens that complete one of its valences, and they never overload it. A
  molecule's formula counts every atom of its drawing and every implied hydrogen.
- **Only tested:** The element table has the right numbers.

### Duplicates, resonance forms and isomers
- **Proved:** A molecule is "same as" an earlier one exactly when their atoms pair up one to one, with the
  same elements and bonds, wherever they are and in whatever order they were drawn. A drawn hydrogen is
  left out of the comparison exactly when it would be implied there anyway.
- **Proved:** A molecule that isn't the same as an earlier one is "resonance of" one exactly when their
  atoms pair up with the same elements, neighbors and totals of bonds, and it names the earliest. The
  count of "different" takes all of a compound's forms as one.
- **Proved:** "Isomer of" names an earlier molecule with the same formula, and is said only of one that's
  neither the same as an earlier molecule nor a resonance form of one. A molecule with no note has a new
  formula. This holds for a printed answer key too, by its own numbers.
- **Only tested:** Drawing some of a molecule's hydrogens never keeps it from matching another drawing of
  it, and `m` gives matching atoms the same number. Matching as a whole, both exactly and up to resonance,
  is compared with a slow model, which draws every hydrogen from its own table of valences and tries every
  pairing. It's also tried on scrambled drawings, on very large ones, and by counting the isomers of the
  alkanes up to octane. Its speed is tried on molecules with many symmetrical groups.

### Editing and undo
- **Proved:** The molecules that the editor lists are those of the drawing that it shows. Carrying, turning
  or mirroring atoms changes no element or bond, and finishing an edit keeps what was shown. Each change to
  the drawing is one step to undo, and loses none of the steps before it. Undo and redo move one step
  through the same versions, and are refused only at the two ends.
- **Only tested:** Each tool and ring draws what it should, and atoms land where they should. Stamping
  benzene is compared with a slow model, which lists every way that the double bonds could lie. That
  covers giving each atom a multiple bond, shifting no bond that could have stayed, and leaving alone the
  hydrogens outside the ring.

### Exercises
- **Proved:** The targets are the teacher's first drawing of each compound, and none is overloaded. After
  each key that edits, a target is found exactly when the finished drawing has it or a resonance form of
  it. Its answer is the earliest exact drawing, or if there's none, the earliest form. One molecule never
  answers two targets, even if it's drawn twice or in two forms.
- **Only tested:** A fair exercise isn't refused. This also relies on the tested part of matching, above.

### Hunts
- **Proved:** A hunt's targets are ticked just as an exercise's are. No two of them are the same or
  resonance forms, and each is in one piece and isn't overloaded. Entering a formula never changes the
  drawing, and one that's refused keeps the earlier hunt.
- **Checked whenever a hunt starts:** Each target has the formula, with every atom at its lowest valence.
- **Only tested:** No isomer is missing. The search is compared with a slow model, which tries every bond
  between every two atoms, on each formula with up to four atoms besides hydrogen and on some with five or
  six. Larger ones are checked by known counts, and by trading the ends of bonds to look for a new isomer.
  The tests also cover the refusals, the targets' order, and that a formula is read correctly, and the same
  with subscripts as with plain digits.

### Hints
- **Proved:** Unless every target has been drawn, `w` picks one that hasn't, and any picture is of that
  target. When they aren't refused, `a` and `w` finish the edit that's showing, and make no other change
  to the drawing.
- **Only tested:** A hint is about the panel's first `○`, and its words are true, by a model that lists
  every path. Pictures are read back off the screen and copied, in the usual view, for a few hunts whose
  bonds are all short. slow/hunts.py prints the key of every formula, up to swapping elements of one
  valence, and checks its time and its drawings' sizes, labels and crossings. The slowest is C₈, at just
  over a second.

### Marks, views and pictures
- **Proved:** An atom's label ends in `!` exactly when it has more bonds than the element table allows, in
  either view. A label is a dot exactly when the view is skeletal and it's a carbon with one to four bonds.
  Every other label has its element's symbol. None of this covers the numbered labels that `m` shows. `k`
  switches the view, and leaves the drawing, the cursor, the pen, an unfinished edit and the steps to undo
  as they were.
- **Only tested:** The labels that `m` numbers keep their marks. The list, the ticks, the captions and the
  saved files are the same in both views. Every carbon of a skeleton shows, on the screen and on the page,
  with its bonds reaching it.
- **Only tested:** Bonds take the paths that they should, a skeleton's bond touches only the dots that it
  joins, and a printed figure holds every bond and label whole. For these, crowded molecules are drawn at
  random, and read back from the screen and the page. A molecule's number covers nothing and is never cut
  short, on pads of molecules strewn at random.

### Files
- **Proved:** If a saved drawing is read back, it has the same atoms at the same points, in the same order,
  with the same bonds. That leaves out writing and reading the JSON text. Only saving the sketch,
  exporting, and rescuing a sketch that can't be saved change files. A rescue never replaces a file, and
  nor does entering an export's title. `--print` prints nothing unless it has opened each file that you named.
- **Only tested:** The JSON text reads back as it was written, and a saved file is never refused. Your work
  gets saved, with an unfinished edit on `q`. An export replaces a file only after a yes, and saving leaves
  another program's changes alone. Saving is tried with power cuts, a full disk, a file that's replaced or
  removed while it's open, and two windows that save one file at the same moment. Real links are used to
  test which files are refused because of one, and what the pad then says.
