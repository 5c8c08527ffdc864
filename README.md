# Molecule Sketch Pad

Draw molecules in a terminal. Hydrogens and formulas fill themselves in, and the pad tells you when
you've drawn the same molecule twice.

    #1
    CH₃──CH₂──CH₂──CH₂──CH₃      #1 C₅H₁₂
    #2                           #2 C₅H₁₂ same as #1
    CH₃──CH₂                     #3 C₅H₁₂ isomer of #1
         │
         CH₂──CH₂──CH₃
    #3
    CH₃──CH───CH₂──CH₃
         │
         CH₃

## Running it
It needs a UTF-8 terminal, ideally 80 by 24 or larger.

    stet build -o tmp/molsketch
    tmp/molsketch pentanes.json

The sketch is saved as you draw, in the file that you name or else in sketch.json. Press `?` for all
of the keys and the element table, and `q` to quit. To begin, try each of these on an empty spot:

| Keys | Result |
|-|-|
| `Space` `→` `→` `↓` `→` `Space` | Pentane, drawn with the pen. Go back along a chain to branch it |
| `1` `→` `2` `↑` `→` `o` | Ethanal: a single bond, and then a double bond that ends at an oxygen |
| `o` `1` `→` `r` `b` `Enter` | Phenol, with benzene from the ring palette |

`m` numbers the atoms that match in duplicates. `g` grabs an atom, so that you can bend a molecule
and see that it stays the same. An atom with too many bonds turns red and gets a `!`.

## Exercises and printing
Draw the target molecules, press `E` and type a title, such as Pentanes. That saves
Pentanes.exercise.json in the working folder. A student sees only the targets' formulas, and each is
ticked off when she draws it:

    tmp/molsketch my-answers.json --exercise Pentanes.exercise.json

`P` saves the drawings as an HTML page, which you print from a browser. So does `--print`:

    tmp/molsketch my-answers.json --print > answers.html
    tmp/molsketch --exercise Pentanes.exercise.json --print > key.html

## What's proved
- When a molecule is matched with an earlier one or with a target, their atoms pair up one to one,
  with the same elements and the same bonds. A search proposes the pairing, and a proved check tests
  it on every call. Only hydrogens can be left out of that comparison. That those are just the ones
  that would be implied anyway is only tested.
- An element with a given number of bonds gets the fewest hydrogens that complete one of its
  valences, and they never overload it. A formula's counts include every drawn atom and every
  implied hydrogen. Writing the formula out is only tested.
- An atom's label ends in `!` exactly when it has more bonds than the element table allows. Putting
  that label on the screen or the page is only tested.
- Every bond joins two different atoms, and both count it, even in a sketch read from an edited file.

## What's only tested
That a duplicate is never missed is tested against a search of every pairing, on scrambled drawings,
and by counting the isomers of the alkanes up to octane. The element table's numbers, splitting a
drawing into molecules, rings, undo, the keys, the screen, printing and saving are only tested too.
Saving is tried with power cuts, a full disk and two windows on one file.
