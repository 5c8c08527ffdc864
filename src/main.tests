// These tests run the real main on a simulated machine, where waiting takes no time.
import extra/tui
import server/scenarios {
  HostProcess, becomes_true, main_host, read_file, remove_file, run_command, start_command, wait,
  write_file,
}
import ./drawings { Drawing }
import ./grid { Point }
import ./readings { captions_on, figures_on }
import ./samples {
  keys_for_double, keys_for_meta, keys_for_single, keystrokes, smiles, to_empty_spot,
}

fn screen(program: HostProcess) -> Text {
  var pane = tui.Pane.new(80, 24, 0)
  _ = pane.push(program.terminal_output().bytes)
  pane.frame(0).text()
}

// Types the keys, and waits for the screen to show the text.
fn press(program: HostProcess, script: Str, expected: Str) {
  program.type_text(keystrokes(script))
  _ = becomes_true(2s, () => screen(program).contains(expected))
  expect screen(program).contains(expected)
}

fn start(arguments: Str) -> HostProcess {
  program = start_command(arguments, has_terminal: true)
  press(program, "", "drawn")
  program
}

fn quit(program: HostProcess, exit_code: Int = 0) {
  program.type_text("q")
  expect program.wait_for_exit(2s) == exit_code
}

fn sketch_in(path: Str) -> Drawing? { documents.decode_sketch(try read_file(path)) }

test "a sketch is saved on quitting, and comes back" with scenarios {
  scenarios.run(main, autostart: false, () => {
    first = start("")
    press(first, "1→o", "CH₃──OH")
    quit(first)
    expect sketch_in("sketch.json") == smiles("CO")

    second = start("")
    press(second, "", "CH₃──OH")
    quit(second)
  })
}

test "README.md's first sketch runs as it's shown" with scenarios {
  scenarios.run(main, autostart: false, () => {
    program = start("pentanes.json")
    press(program, " →→→→ ↓←←←← →↓→→ ↓←←← →↓↑→→ ", "#3 C₅H₁₂ isomer of #1")
    expect screen(program).lines()[..13] == [
      "╭ Molecule Sketch Pad ───────────────────────────╮╭ 3 drawn, 2 different ──────╮",
      "│                                                ││#1 C₅H₁₂                    │",
      "│ ·    ·    ·    ·    ·    ·    ·    ·    ·      ││#2 C₅H₁₂ same as #1         │",
      "│      #1                                        ││#3 C₅H₁₂ isomer of #1       │",
      "│ ·    CH₃──CH₂──CH₂──CH₂──CH₃  ·    ·    ·      ││                            │",
      "│      #2                                        ││                            │",
      "│ ·    CH₃──CH₂  ·    ·    ·    ·    ·    ·      ││                            │",
      "│           │                                    ││                            │",
      "│ ·    ·    CH₂──CH₂──CH₃  ·    ·    ·    ·      ││                            │",
      "│      #3                                        ││                            │",
      "│ ·    CH₃──CH───CH₂──CH₃  ·    ·    ·    ·      ││                            │",
      "│           │                                    ││                            │",
      "│ ·    ·    CH₃  ·    ·    ·    ·    ·    ·      ││                            │",
    ]

    press(program, "↓↓↓1→2↑→o", "#4 C₂H₄O")
    press(program, "↓↓↓↓o1→rb⏎", "#5 C₆H₆O")
    quit(program)
  })
}

test "molecules keep their numbers when one is erased and quickly drawn again" with scenarios {
  scenarios.run(main, autostart: false, () => {
    write_file("sketch.json", documents.encode_sketch(smiles("C.N")))
    first = start("")
    press(first, "xc", "#2 CH₄")
    quit(first)

    second = start("")
    press(second, "", "#2 CH₄")
    quit(second)
  })
}

test "q keeps the bond or ring that's showing" with scenarios {
  scenarios.run(main, autostart: false, () => {
    (script, formula) = each((" →→2→", "#1 C₄H₈"), ("rb", "#1 C₆H₆"))
    first = start("")
    press(first, script, formula)
    quit(first)

    second = start("")
    press(second, "", formula)
    quit(second)
  })
}

test "Esc, Ctrl-C or a signal drops the ring that's showing" with scenarios {
  scenarios.run(main, autostart: false, () => {
    program = start("")
    press(program, "rb", "#1 C₆H₆")
    exit_code = each(0, 130, 143)
    match exit_code {
      0 => program.type_text(keystrokes("⎋q"))
      130 => program.type_text("\x03")
      else => program.signal(:term)
    }

    expect program.wait_for_exit(2s) == exit_code and read_file("sketch.json") is none
  })
}

test "q drops a ring that's past the edge of the sheet, and still quits" with scenarios {
  scenarios.run(main, autostart: false, () => {
    write_file("sketch.json", documents.encode_sketch(smiles("C", y: grid.sheet.bottom)))
    program = start("")
    press(program, "nrb", "#1 C₅H₅N")
    quit(program)
    expect sketch_in("sketch.json") == smiles("N", y: grid.sheet.bottom)
  })
}

test "Ctrl-C or a signal saves the last edit, and puts the terminal back" with scenarios {
  scenarios.run(main, autostart: false, () => {
    program = start("work.json")
    press(program, "n", "NH₃")
    if each(true, false) {
      program.signal(:term)
      expect program.wait_for_exit(2s) == 143
    } else {
      program.type_text("\x03")
      expect program.wait_for_exit(2s) == 130
    }

    expect program.terminal_output().contains("\x1b[?1049l")
    expect sketch_in("work.json") == smiles("N")
  })
}

test "two windows on one file don't overwrite each other's work" with scenarios {
  scenarios.run(main, autostart: false, () => {
    write_file("rescued-1.json", "taken")
    (first, second) = (start("work.json"), start("work.json"))
    press(first, "n", "NH₃")
    expect becomes_true(1s, () => read_file("work.json") is not none)
    press(second, "o", "Not saved: another program has changed the file")
    quit(first)
    quit(second, exit_code: 1)
    expect sketch_in("work.json") == smiles("N") and sketch_in("rescued-2.json") == smiles("O")
  })
}

test "two windows that save at the same moment both keep their work" with scenarios {
  scenarios.run(main, autostart: false, () => {
    if each(true, false) {
      write_file("work.json", documents.encode_sketch(smiles("C")))
    }

    (first, second) = (start("work.json"), start("work.json"))
    simulate(only: [], () => {
      first.type_text("nq")
      second.type_text("oq")

      // The simulator may hold a task up for seconds.
      (first_exit, second_exit) = (first.wait_for_exit(2m), second.wait_for_exit(2m))
      (kept, rescued) = if first_exit == 0 { ("N", "O") } else { ("O", "N") }
      expect if first_exit == 0 { second_exit == 1 } else { first_exit == 1 and second_exit == 0 }
      expect sketch_in("work.json") == smiles(kept)
        and sketch_in("rescued-1.json") == smiles(rescued)
    })
  })
}

test "a sketch whose file was replaced after the last edit is rescued" with scenarios {
  scenarios.run(main, autostart: false, () => {
    program = start("work.json")
    press(program, "n", "NH₃")
    expect becomes_true(1s, () => read_file("work.json") is not none)
    write_file("work.json", documents.encode_sketch(smiles("O")))
    quit(program, exit_code: 1)
    expect sketch_in("work.json") == smiles("O") and sketch_in("rescued-1.json") == smiles("N")
  })
}

test "a window that only viewed a sketch leaves no file behind" with scenarios {
  scenarios.run(main, autostart: false, () => {
    write_file("work.json", documents.encode_sketch(smiles("N")))
    program = start("work.json")
    remove_file("work.json")
    quit(program)
    expect read_file("work.json") is none and read_file("rescued-1.json") is none
  })
}

type Column = Int where 0 <= it < 3
type Happening = draw(Column) | erase(Column) | pause | file_is_replaced | file_is_removed
type Happenings = List<Happening> where it.size <= 8

fn type_at(program: HostProcess, column: Column, key: Str) {
  program.type_text(keystrokes("→".repeat(column) + key + "←".repeat(column)))
}

test "whatever happens to the file, nobody's work is lost" (happenings: Happenings) with scenarios {
  scenarios.run(main, autostart: false, () => {
    (opened, theirs) = (smiles("N"), smiles("O"))
    write_file("work.json", documents.encode_sketch(opened))
    program = start("work.json")
    var drawn = copy opened, is_theirs = false
    for happening in happenings {
      match happening {
        :draw(column) => {
          type_at(program, column, "n")
          drawn.place(Point(column, 0), :nitrogen)
        }
        :erase(column) => {
          type_at(program, column, "x")
          drawn.erase(Point(column, 0))
        }
        :pause => wait(1s)
        :file_is_replaced => {
          write_file("work.json", documents.encode_sketch(theirs))
          is_theirs = true
        }
        :file_is_removed => {
          remove_file("work.json")
          is_theirs = false
        }
      }
    }

    program.type_text("q")
    exit_code = program.wait_for_exit(2s)
    if is_theirs { expect sketch_in("work.json") == theirs } else { expect exit_code == 0 }
    if drawn != opened {
      expect exit_code == if is_theirs { 1 } else { 0 }
      expect sketch_in(if is_theirs { "rescued-1.json" } else { "work.json" }) == drawn
    }
  })
}

test "a full disk is reported, and the save is tried again" with scenarios {
  scenarios.run(main, autostart: false, () => {
    program = start("work.json")
    main_host().edit_disk(disk => disk.free_bytes = 0)
    press(program, "c", "Not saved")
    main_host().edit_disk(disk => disk.free_bytes = 1_000_000)
    expect becomes_true(2s, () => not screen(program).contains("Not saved"))
    expect sketch_in("work.json") == smiles("C")
    quit(program)
  })
}

test "a sketch that can't be saved anywhere is printed" with scenarios {
  scenarios.run(main, autostart: false, () => {
    program = start("work.json")
    main_host().edit_disk(disk => disk.free_bytes = 0)
    press(program, "c", "Not saved")
    quit(program, exit_code: 1)
    expect program.terminal_output().contains(documents.encode_sketch(smiles("C")).trim())
  })
}

test "a file that isn't a sketch is left alone" with scenarios {
  scenarios.run(main, autostart: false, () => {
    write_file("essay.txt", "My essay")
    result = run_command("essay.txt")
    expect result.exit_code == 1 and result.stderr.contains("can't open the sketch")
    expect read_file("essay.txt") == "My essay"
  })
}

test "a file that I may not read is refused with no word of a link" with scenarios {
  scenarios.run(main, autostart: false, () => {
    path = each("locked.json", "sub/locked.json")
    write_file(path, documents.encode_sketch(smiles("C")))
    main_host().edit_disk(disk => disk.denied = [path])
    result = run_command("{each("", "--exercise ")}{path} --print")
    expect result.exit_code == 1 and result.stderr.ends_with("\"{path}\": access is denied\n")
  })
}

test "the pad says so if there's no terminal" with scenarios {
  scenarios.run(main, autostart: false, () => {
    result = run_command("")
    expect result.exit_code == 1 and result.stderr.contains("can't use the terminal")
  })
}

test "a teacher saves an exercise, and a student solves it" with scenarios {
  scenarios.run(main, autostart: false, () => {
    teacher = start("key.json")
    press(teacher, " →→→ ↓↓ ←↓↑←EButanes⏎", "Saved Butanes.exercise.json.")
    quit(teacher)
    handed_out = read_file("Butanes.exercise.json")

    student = start("mine.json --exercise Butanes.exercise.json")
    press(student, "", "C₄H₁₀ ○ ○")
    press(student, " ↓→↓ →→", "Found 1 of 2")
    press(student, " →↑↓↓", "You've found them all!")
    quit(student)
    expect read_file("Butanes.exercise.json") == handed_out
  })
}

test "a saved exercise that has two resonance forms has one target for both" with scenarios {
  scenarios.run(main, autostart: false, () => {
    teacher = start("key.json")
    drawn = [keys_for_single, keys_for_double, keys_for_meta].join(to_empty_spot)
    press(teacher, "{drawn}EXylenes⏎", "Saved Xylenes.exercise.json.")
    quit(teacher)

    // The file has all three drawings, just as one from an earlier release does.
    expect (read_file("Xylenes.exercise.json") else "").count("carbon") == 3 * 8
    key = run_command("--print --exercise Xylenes.exercise.json").stdout
    expect key.count("<figure>") == 2
    expect key.contains("<b>#1 C₈H₁₀</b> <") and key.contains("<b>#2 C₈H₁₀</b> isomer of #1<")

    student = start("mine.json --exercise Xylenes.exercise.json")
    press(student, keys_for_double + to_empty_spot + keys_for_single, "C₈H₁₀ ✓#2 ○")
    expect screen(student).contains("Found 1 of 2")
    quit(student)
  })
}

test "an export finishes the ring that's showing, and trims its title" with scenarios {
  scenarios.run(main, autostart: false, () => {
    program = start("")
    press(program, "rbE  Ring ⏎", "Saved Ring.exercise.json. Students open it with --exercise.")
    quit(program)

    key = run_command("--print --exercise Ring.exercise.json").stdout
    expect key.contains("<h1>Ring</h1>") and captions_on(key) == ["<b>#1 C₆H₆</b> "]
  })
}

test "an export replaces a file only after a yes" with scenarios {
  scenarios.run(main, autostart: false, () => {
    write_file("quiz.exercise.json", "last year's")
    program = start("")
    press(program, "cEquiz⏎", "Replace the file?")
    press(program, "⏎n", "as an exercise")
    expect read_file("quiz.exercise.json") == "last year's"

    press(program, "⏎y", "Saved quiz.exercise.json.")
    expect read_file("quiz.exercise.json")
      == documents.encode_exercise(Exercise("quiz", smiles("C")))
    quit(program)
  })
}

test "an export that can't be made says why" with scenarios {
  scenarios.run(main, autostart: false, () => {
    write_file("own.exercise.json", documents.encode_sketch(smiles("C")))
    program = start("own.exercise.json")
    (script, reason) = each(
      ("E ⏎", "can't be blank"),
      ("E../up⏎", "have a slash"),
      ("Eown⏎", "this sketch is kept in"),
      ("xEnone⏎", "at least one molecule"),
      ("2→fEwrong⏎", "a target has an atom with too many bonds"),
    )
    press(program, script, reason)
    press(program, "⎋ ", "lift the pen")
    quit(program)
  })
}

test "an export can't take the sketch's name before the sketch is first saved" with scenarios {
  scenarios.run(main, autostart: false, () => {
    program = start(each("own.html", "./own.html"))
    press(program, "Pown⏎", "this sketch is kept in")
    press(program, "⎋n", "NH₃")
    quit(program)
    expect sketch_in("own.html") == smiles("N")
  })
}

test "P prints the drawings, and --print does so for a sketch or an exercise" with scenarios {
  scenarios.run(main, autostart: false, () => {
    program = start("")
    press(program, "2→oPSheet⏎", "Saved Sheet.html.")
    press(program, "E⏎", "Saved Sheet.exercise.json.")
    quit(program)

    page = read_file("Sheet.html") else panic("it wasn't saved")
    expect page.contains("#1 CH₂O")
    expect run_command("--print --exercise Sheet.exercise.json").stdout == "{page}\n"
    expect run_command("--print").stdout.contains("#1 CH₂O")
    expect run_command("--print missing.json").exit_code == 1
  })
}

test "--print refuses a sketch that doesn't exist, and doesn't make it" with scenarios {
  scenarios.run(main, autostart: false, () => {
    result = run_command("empty.json --print")
    expect result.exit_code == 1 and result.stdout == "" and read_file("empty.json") is none
    expect result.stderr == "molsketch: nothing has been drawn in empty.json\n"
  })
}

test "P prints the view that's showing, which changes no exercise and isn't saved" with scenarios {
  scenarios.run(main, autostart: false, () => {
    saved = documents.encode_sketch(smiles("CCC"))
    write_file("sketch.json", saved)
    first = start("")
    press(first, "EPropane⏎", "Saved Propane.exercise.json.")
    exercise = read_file("Propane.exercise.json") else panic("it wasn't saved")
    remove_file("Propane.exercise.json")

    press(first, "kP⏎", "Saved Propane.html.")
    press(first, "E⏎", "Saved Propane.exercise.json.")
    expect screen(first).contains("●────●────●")
    quit(first)

    page = read_file("Propane.html") else panic("it wasn't saved")
    expect page.count("<circle") == 3 and not page.contains("<text")
    expect page.contains("<b>#1 C₃H₈</b>")
    expect read_file("Propane.exercise.json") == exercise and read_file("sketch.json") == saved

    second = start("")
    press(second, "", "CH₃──CH₂──CH₃")
    quit(second)
  })
}

test "an answer key names the right isomer, though the teacher drew a duplicate" with scenarios {
  scenarios.run(main, autostart: false, () => {
    write_file("quiz.json", documents.encode_exercise(Exercise("Quiz", smiles("O.O.CCCC.CC(C)C"))))
    key = run_command("--print --exercise quiz.json").stdout
    expect key.contains("<b>#2 C₄H₁₀</b> <") and key.contains("<b>#3 C₄H₁₀</b> isomer of #2<")
  })
}

test "a student's sketch isn't swapped for the answer key when it's printed" with scenarios {
  scenarios.run(main, autostart: false, () => {
    write_file("quiz.json", documents.encode_exercise(Exercise("Quiz", smiles("CCO"))))
    write_file("mine.json", documents.encode_sketch(smiles("COC")))
    result = run_command("mine.json --exercise quiz.json --print")
    expect result.stdout == "" and result.exit_code == 1 and result.stderr.contains("not both")
  })
}

test "--isomers starts a hunt, which credits what's drawn and isn't saved" with scenarios {
  scenarios.run(main, autostart: false, () => {
    saved = documents.encode_sketch(smiles("CCC(C)C"))
    write_file("mine.json", saved)
    program = start("mine.json --isomers C5H12")
    press(program, "", "C₅H₁₂ ○ ✓#1 ○")
    press(program, "ww", "CH₃──CH₂──CH₂──CH₂──CH₃")
    press(program, "x", "Isomers of C₅H₁₂")
    quit(program)
    expect read_file("mine.json") == saved
  })
}

test "in a hunt, P and E use my own drawings" with scenarios {
  scenarios.run(main, autostart: false, () => {
    program = start("--isomers C5H12")
    press(program, "nPMine⏎", "Saved Mine.html.")
    press(program, "E⏎", "Saved Mine.exercise.json.")
    quit(program)

    mine = Exercise("Mine", smiles("N"))
    expect read_file("Mine.html") == printouts.page("Mine", mine.targets, :usual)
    expect read_file("Mine.exercise.json") == documents.encode_exercise(mine)
  })
}

test "a hunt that's refused on the command line says why, and writes nothing" with scenarios {
  scenarios.run(main, autostart: false, () => {
    write_file("quiz.json", documents.encode_exercise(Exercise("Quiz", smiles("CCO"))))
    (arguments, reason) = each(
      ("SiH4", "can't be read"),
      ("C3F8", "more than 10 atoms besides hydrogen"),
      ("C5H11", "fits no molecule"),
      ("C9H18", "more than 250 isomers"),
      ("C5H12 --exercise quiz.json", "together with an exercise"),
    )
    result = run_command("{each("new.json", "--print")} --isomers {arguments}")
    expect result.exit_code == 1 and result.stdout == "" and result.stderr.contains(reason)
    expect read_file("new.json") is none and read_file("sketch.json") is none
  })
}

test "--print gives one reason for refusing, whatever else is wrong" with scenarios {
  scenarios.run(main, autostart: false, () => {
    (arguments, message) = each(
      ("--isomers SiH4 a.json", "can't start the hunt: the formula can't be read"),
      (
        "--isomers C3F8",
        "can't start the hunt: the formula has more than 10 atoms besides hydrogen",
      ),
      ("--isomers C9H18", "can't start the hunt: the formula has more than 250 isomers"),
      ("--isomers SiH4 -e b.json a.json", "a hunt can't be started together with an exercise"),
      (
        "--isomers CH4 a.json",
        "--print takes a sketch, or a formula for its isomers, but not both",
      ),
      ("-e b.json a.json", "--print takes a sketch, or an exercise for its answers, but not both"),
    )
    result = run_command("--print {arguments}")
    expect result.exit_code == 1
      and result.stdout == ""
      and result.stderr == "molsketch: {message}\n"
  })
}

test "--isomers --print writes the key, but not in place of a sketch" with scenarios {
  scenarios.run(main, autostart: false, () => {
    key = run_command("--isomers C4H10O --print").stdout
    expect key.contains("<h1>Isomers of C₄H₁₀O</h1>") and key.count("<figure>") == 7
    expect key.contains("<b>#1 C₄H₁₀O</b> <")
    for number in 2..=7 { expect key.contains("<b>#{number} C₄H₁₀O</b> isomer of #1<") }
    expect run_command("--isomers C4H10O --print").stdout == key

    write_file("mine.json", documents.encode_sketch(smiles("COC")))
    result = run_command("mine.json --isomers C4H10O --print")
    expect result.stdout == "" and result.exit_code == 1 and result.stderr.contains("not both")
  })
}

test "--isomers takes subscripts, even among plain digits" with scenarios {
  scenarios.run(main, autostart: false, () => {
    key = run_command("--isomers c₄h1₀o --print").stdout
    expect key.count("<figure>") == 7 and key == run_command("--isomers C4H10O --print").stdout
  })
}

test "--skeletal starts the pad in the skeletal view, hints and all" with scenarios {
  scenarios.run(main, autostart: false, () => {
    program = start("--isomers C5H12 --skeletal")
    press(program, "ww", "●────●────●────●────●")
    press(program, "k →→→→", "Found 1 of 3")
    expect screen(program).contains("●────●────●────●────●")
    press(program, "k", "CH₃──CH₂──CH₂──CH₂──CH₃")
    quit(program)
  })
}

test "--skeletal --print writes a key of skeletons, with the usual captions" with scenarios {
  scenarios.run(main, autostart: false, () => {
    usual = run_command("--isomers C4H10O --print").stdout
    key = run_command("--isomers C4H10O --print --skeletal").stdout
    parts = key.split_text("<figure>")
    expect parts[0] == usual.cut_text("<figure>").0 and captions_on(key) == captions_on(usual)
    expect parts.size == 1 + 7 and not usual.contains("<circle")
    for figure in parts[1..] {
      expect figure.count("<circle") == 4 and figure.count("</text>") == 1
      expect ["OH", "HO", "O"].any(label => figure.contains(">{label}</text>"))
    }
  })
}

test "--skeletal --print works for a sketch and for an exercise too" with scenarios {
  scenarios.run(main, autostart: false, () => {
    write_file("mine.json", documents.encode_sketch(smiles("CCC")))
    write_file("quiz.json", documents.encode_exercise(Exercise("Quiz", smiles("CCC"))))
    page = run_command("{each("mine.json", "--exercise quiz.json")} --print --skeletal").stdout
    expect page.count("<circle") == 3 and not page.contains("<text")
    expect captions_on(page) == ["<b>#1 C₃H₈</b> "]
  })
}

test "three curves on one chain are printed whole, by P and by --print" with scenarios {
  scenarios.run(main, autostart: false, () => {
    program = start("")
    press(program, " →→→→ 1←←←←1→→⏎←1→→⏎{each("", "k")}PSheet⏎", "Saved Sheet.html.")
    quit(program)

    saved = read_file("Sheet.html") else panic("it wasn't saved")
    for page in [saved, run_command("--print").stdout, run_command("--print --skeletal").stdout] {
      figure = figures_on(page)[0]
      expect page.contains("#1 C₅H₆") and figure.paths.size == 7 and figure.is_whole()
    }
  })
}

test "? shows the keys and the element table, and nothing is drawn behind them" with scenarios {
  scenarios.run(main, autostart: false, () => {
    program = start("")
    press(program, "?", "C 4   H 1   N 3")
    press(program, "cq→o", "#1 H₂O")
    quit(program)
  })
}
