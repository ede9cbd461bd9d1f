// These tests run the real main on a simulated machine. They're grouped by subject.
import file_trees
import server/scenarios { CommandResult, main_host, read_file, run_command, write_file }
import ./pages {
  answers_in, captions_in, foot_of, labels_in, thin_labels_in, trails_tagged, words_in,
}

fn with_tool(scene: fn()) { scenarios.run(main, autostart: false, files: [], scene) }

fn all_files() -> Map<Text, List<u8>> { main_host().edit_disk(disk => disk.files) }

// ---- The sheet and the key ----

test "a seed always makes the same sheet, whether it's printed or saved" with scenarios {
  with_tool(() => {
    printed = run_command("--seed 7")
    expect printed.exit_code == 0 and printed.stdout.starts_with("<svg ")
    expect run_command("--seed 7 --out sheet.svg") == CommandResult {}
    expect read_file("sheet.svg") == printed.stdout
    expect run_command("--seed 8").stdout != printed.stdout
  })
}

test "the key can be made later from the seed, and leaves the sheet as it was" with scenarios {
  with_tool(() => {
    sheet = run_command("-s 7 -t 2").stdout
    expect run_command("-s 7 -t 2 --key key.svg") == CommandResult { stdout: sheet }
    expect read_file("key.svg") is some(saved) and saved.contains("Contours: Key")
  })
}

test "both pages replace the files that were there" with scenarios {
  with_tool(() => {
    write_file("sheet.svg", "my old sheet\n")
    write_file("key.svg", "my old key\n")
    expect run_command("-s 12 -t 3 -d 6 --check 434362 -o sheet.svg -k key.svg") == CommandResult {}
    for name in ["sheet.svg", "key.svg"] {
      expect read_file(name) is some(page)
        and foot_of(page) == "--seed 12 --trails 3 --decoys 6 --check 434362"
    }
  })
}

test "the default sheet asks to be printed on A4, with no margins added" with scenarios {
  with_tool(() => {
    expect run_command("-s 7").stdout.contains(`@page { size: 210mm 297mm; margin: 0 }`)
  })
}

test "the key calls a rise across a summit's ring a hilltop" with scenarios {
  with_tool(() => {
    (options, trail, caption) = each(
      (
        "--seed 228 --trails 4 --decoys 5 --check 409045",
        "Lynx",
        "H: Lynx with a hilltop read as a hollow",
      ),
      (
        "--seed 8 --trails 4 --decoys 5 --difficulty hard --labels heavy --check 619072",
        "Ibex",
        "E: Ibex backward, a hilltop read as a hollow",
      ),
    )
    expect run_command("{options} --out sheet.svg --key key.svg") == CommandResult {}
    saved = read_file("key.svg") else panic("it was saved")
    expect captions_in(saved).has(caption)
    expect trails_tagged(saved, "hilltop") == [trail]
    expect words_in(saved).count(word => word == "hilltop") == 1
  })
}

// ---- The command at the foot ----

test "the command at the foot of a sheet makes it again" with scenarios {
  with_tool(() => {
    sheet = run_command("--trails 2").stdout
    expect run_command(foot_of(sheet)).stdout == sheet
  })
}

test "the command at the foot of a hard sheet makes both its pages again" with scenarios {
  with_tool(() => {
    options = each("--seed 10", "--seed 1 --trails 2 --decoys 2")
    expect run_command("{options} --difficulty hard --out sheet.svg --key key.svg")
      == CommandResult {}
    page = read_file("sheet.svg") else panic("it was saved")
    expect foot_of(page).contains(" --difficulty hard --check ")
    expect run_command("{foot_of(page)} --key again.svg") == CommandResult { stdout: page }
    expect read_file("again.svg") == read_file("key.svg")
  })
}

test "the foot gives the whole order, from the least seed to the greatest" with scenarios {
  with_tool(() => {
    largest = "--seed 18446744073709551615 --trails 5 --decoys 10 --check 481174"
    (options, foot) = each(
      ("--seed 0 --trails 3 --check 952898", "--seed 0 --trails 3 --decoys 4 --check 952898"),
      ("{largest} --key key.svg", largest),
    )
    expect run_command("{options} --out sheet.svg") == CommandResult {}
    expect read_file("sheet.svg") is some(page) and foot_of(page) == foot
  })
}

test "both pages end with one code, and a run with it does what a run without it does"
    with scenarios {
  with_tool(() => {
    plain = run_command("--seed {each(2, 7)} --key key.svg")
    foot = foot_of(plain.stdout)
    expect foot.cut_text(" --trails 4 --decoys 5 --check ").1 is some(code)
      and CheckCode.of(code) is not none
    expect run_command("{foot} --key checked.svg") == plain
    expect read_file("checked.svg") == read_file("key.svg")
    expect read_file("key.svg") is some(saved) and foot_of(saved) == foot
  })
}

// Sheets may have been printed with these commands. Only a ticket that asks for new puzzles may
// change them. test/seeds.py tries many more.
test "a printed sheet's command still gives its answers" with scenarios {
  with_tool(() => {
    (foot, answers) = each(
      ("--seed 1 --trails 2 --decoys 0 --check 757882", "Fox B, Hare A"),
      ("--seed 3 --trails 2 --decoys 1 --check 837754", "Fox B, Hare C"),
      ("--seed 2 --trails 4 --decoys 5 --check 922280", "Fox E, Hare F, Ibex H, Lynx A"),
      ("--seed 7 --trails 4 --decoys 5 --check 227490", "Fox B, Hare C, Ibex E, Lynx D"),
      ("--seed 1 --trails 5 --decoys 10 --check 855582", "Fox M, Hare A, Ibex D, Lynx H, Owl I"),
      ("--seed 1 --trails 2 --decoys 2 --difficulty hard --check 374418", "Fox D, Hare C"),
      (
        "--seed 10 --trails 4 --decoys 5 --difficulty hard --check 921150",
        "Fox F, Hare D, Ibex G, Lynx I",
      ),
    )
    expect run_command("{foot} --out sheet.svg --key key.svg") == CommandResult {}
    expect read_file("key.svg") is some(saved) and answers_in(saved) == answers
  })
}

// ---- Difficulties ----

test "normal is the default, and isn't named on its pages" with scenarios {
  with_tool(() => {
    plain = run_command("--seed 7 --key plain.svg")
    named = "--seed 7 --trails 4 --decoys 5 --difficulty normal --check 227490"
    expect run_command("{named} --out sheet.svg --key key.svg") == CommandResult {}
    expect read_file("sheet.svg") == plain.stdout and read_file("key.svg") == read_file("plain.svg")
    expect foot_of(plain.stdout) == "--seed 7 --trails 4 --decoys 5 --check 227490"
    expect plain.stdout.contains("Contours</text>")
  })
}

test "an easy sheet has the normal sheet's code and answers" with scenarios {
  with_tool(() => {
    (foot, answers) = each(
      ("--seed 1 --trails 2 --decoys 0 --difficulty easy --check 757882", "Fox B, Hare A"),
      (
        "--seed 7 --trails 4 --decoys 5 --difficulty easy --check 227490",
        "Fox B, Hare C, Ibex E, Lynx D",
      ),
    )
    expect run_command("{foot} --out sheet.svg --key key.svg") == CommandResult {}
    expect read_file("sheet.svg") is some(page) and foot_of(page) == foot
    expect read_file("key.svg") is some(saved)
      and foot_of(saved) == foot
      and answers_in(saved) == answers
  })
}

test "easy and hard pages name their difficulty beside the title, and still fit on A4"
    with scenarios {
  with_tool(() => {
    name = each("easy", "hard")
    page = run_command("--seed 7 --difficulty {name} --key key.svg").stdout
    saved = read_file("key.svg") else panic("it was saved")
    expect page.contains("Contours ({name})</text>") and saved.contains("Key ({name})</text>")
    expect page.contains("size: 210mm 297mm") and saved.contains("size: 210mm 297mm")
    expect page.contains("contours, 20 m apart, and they all share one scale") == (name == "hard")
  })
}

// ---- Labels ----

test "--labels all is the default, and isn't in the foot" with scenarios {
  with_tool(() => {
    plain = run_command("--seed 1 --key plain.svg").stdout
    expect run_command("--seed 1 --labels all --check 275167 --out sheet.svg --key key.svg")
      == CommandResult {}
    expect read_file("sheet.svg") == plain and read_file("key.svg") == read_file("plain.svg")
    expect foot_of(plain) == "--seed 1 --trails 4 --decoys 5 --check 275167"
    expect labels_in(plain).size == 39
  })
}

test "--labels heavy labels just the heavy contours, and is in the foot of both pages"
    with scenarios {
  with_tool(() => {
    (foot, count) = each(
      ("--seed 1 --trails 4 --decoys 5 --labels heavy --check 275167", 9),
      ("--seed 6 --trails 4 --decoys 5 --difficulty easy --labels heavy --check 037167", 8),
      ("--seed 10 --trails 4 --decoys 5 --difficulty hard --labels heavy --check 921150", 9),
      ("--seed 1 --trails 2 --decoys 0 --labels heavy --check 757882", 9),
    )
    expect run_command("{foot} --out sheet.svg --key key.svg") == CommandResult {}
    page = read_file("sheet.svg") else panic("it was saved")
    expect labels_in(page).size == count and labels_in(page).all(meters => meters % 100 == 0)
    expect foot_of(page) == foot and read_file("key.svg") is some(saved) and foot_of(saved) == foot
  })
}

test "a thin contour that could be 2060 m or 2080 m keeps its label" with scenarios {
  with_tool(() => {
    page = run_command("--seed 2 --labels heavy --check 922280").stdout
    expect thin_labels_in(page) == [2060]
  })
}

test "a height that depends on a line that runs into the frame gets one more label" with scenarios {
  with_tool(() => {
    (seed, code, thin) = each((3984, "946619", 2), (4438, "608104", 1))
    options = "--seed {seed} --trails 4 --decoys 5 --labels heavy --check {code}"
    expect run_command("{options} --out sheet.svg --key key.svg") == CommandResult {}
    page = read_file("sheet.svg") else panic("it was saved")
    expect thin_labels_in(page).size == thin
  })
}

test "a thin label stays, even if one that's put back for the frame makes it spare" with scenarios {
  with_tool(() => {
    options = "--seed 424 --trails 4 --decoys 5 --labels heavy --check 488546"
    expect run_command("{options} --out sheet.svg --key key.svg") == CommandResult {}
    expect read_file("sheet.svg") is some(page) and thin_labels_in(page).sorted() == [1940, 1960]
  })
}

test "only with --labels heavy does the legend give the rules for counting, still on A4"
    with scenarios {
  with_tool(() => {
    options = each(
      "-s 1 -t 2 --difficulty easy",
      "-s 1 -t 2 --difficulty normal",
      "-s 1 -t 2 --difficulty hard",
      "--seed 3 --trails 4 --decoys 5 --check 687550",
      "--seed 3 --trails 4 --decoys 5 --difficulty easy --check 687550",
    )
    labeling = each("all", "heavy")
    expect run_command("{options} --labels {labeling} --out sheet.svg --key key.svg")
      == CommandResult {}
    page = read_file("sheet.svg") else panic("it was saved")
    expect words_in(page).has("heavy contours are 100 m apart") == (labeling == "heavy")
    expect words_in(page).has("a closed ring is a hilltop") == (labeling == "heavy")
    expect words_in(page).has("contours every 20 m, with heights in meters")
    expect page.contains("size: 210mm 297mm")
  })
}

// ---- Wrong options, which exit with 2 ----

test "a wrong option exits with 2" with scenarios {
  with_tool(() => {
    refused = run_command(
      each(
        "--seed -1",
        "--seed x",
        "--color",
        "-s 7 -c 048213",
        "-t 1",
        "-t 6",
        "-d -1",
        "-t 2 -d 5",
      )
    )
    expect refused.exit_code == 2 and refused.stdout == ""
  })
}

test "a seed past 64 bits, or too many decoys, is named as the wrong option" with scenarios {
  with_tool(() => {
    (options, named) = each(
      ("--seed 18446744073709551616", "--seed"),
      ("--seed 7 --trails 2 --decoys 5", "--decoys"),
    )
    refused = run_command(options)
    expect refused.exit_code == 2 and refused.stdout == ""
    expect refused.stderr.lines()[0].contains(named)
  })
}

test "a code that isn't six digits, or that has no seed, is a wrong option" with scenarios {
  with_tool(() => {
    refused = run_command(
      each(
        "--seed 7 --check 48213",
        "--seed 7 --check +48213",
        "--seed 7 --check -48213",
        "--seed 7 --check 0048213",
        "--seed 7 --check 04821x",
        "--seed 7 --check ٤٨٢",
        "--seed 7 --check=",
        "--seed 7 --check",
        "--check 048213",
      )
    )
    expect refused.exit_code == 2 and refused.stdout == ""
    expect refused.stderr.lines()[0].contains("--check")
  })
}

test "an unknown difficulty, or a hard sheet with fewer decoys than trails, is a wrong option"
    with scenarios {
  with_tool(() => {
    (options, named) = each(
      ("--seed 7 --difficulty expert", "--difficulty"),
      ("--seed 7 --difficulty Easy", "--difficulty"),
      ("--seed 7 --difficulty", "--difficulty"),
      ("--seed 7 --trails 3 --decoys 2 --difficulty hard", "--decoys"),
      ("--seed 7 --decoys 0 --difficulty hard", "--decoys"),
      ("--seed 7 --decoys 9 --difficulty hard", "--decoys"),
    )
    refused = run_command(options)
    expect refused.exit_code == 2 and refused.stdout == "" and refused.stderr.contains(named)
  })
}

test "any other word for --labels is a wrong option, and it has no short form" with scenarios {
  with_tool(() => {
    refused = run_command("--seed 1 --labels{each(" none", " Heavy", "=", "")}")
    expect refused.exit_code == 2 and refused.stdout == ""
    expect refused.stderr.lines()[0].contains("--labels")
    expect run_command("--seed 1 -l heavy").exit_code == 2
  })
}

test "the sheet and the key can't share a file" with scenarios {
  with_tool(() => {
    if each(false, true) { write_file("both.svg", "my old page\n") }
    before = all_files()
    refused = run_command("-s 7 --out both.svg --key ./both.svg")
    expect refused.exit_code == 2
      and refused.stdout == ""
      and refused.stderr.contains("the same file")
    expect all_files() == before
  })
}

// ---- Refused codes, which exit with 4 ----

test "another code exits with 4, and doesn't give the right one" with scenarios {
  with_tool(() => {
    refused = run_command("--seed 7 --trails 4 --decoys 5 --check 000000")
    expect refused.exit_code == 4 and refused.stdout == ""
    for words in ["not the same puzzle", "Compare the command with your sheet", "use the version"] {
      expect refused.stderr.contains(words)
    }

    expect not refused.stderr.contains(foot_of(run_command("--seed 7").stdout).last_bytes(6))
  })
}

test "a wrong code is refused on a hard sheet, and with --labels heavy" with scenarios {
  with_tool(() => {
    refused = run_command(
      each(
        // the normal sheet's code
        "--seed 7 --trails 4 --decoys 5 --difficulty hard --check 227490",
        "--seed 1 --labels heavy --check 275168",
      )
    )
    expect refused.exit_code == 4 and refused.stdout == ""
    expect refused.stderr.contains("not the same puzzle")
  })
}

test "a slip in copying the foot doesn't give another puzzle's key" with scenarios {
  with_tool(() => {
    slipped = foot_of(run_command("--seed 7").stdout).replace("--decoys 5", "--decoys 6")
    expect run_command("{slipped} --key key.svg").exit_code == 4
    expect read_file("key.svg") is none
  })
}

test "another code leaves an earlier sheet and key as they were" with scenarios {
  with_tool(() => {
    write_file("sheet.svg", "my old sheet\n")
    write_file("key.svg", "my old key\n")
    refused =
      run_command("--seed 7 --trails 2 --decoys 0 --check 999999 --out sheet.svg --key key.svg")
    expect refused.exit_code == 4 and refused.stdout == ""
    expect refused.stderr.contains("not the same puzzle")
    expect read_file("sheet.svg") == "my old sheet\n" and read_file("key.svg") == "my old key\n"
  })
}

// ---- Failed saves, which exit with 3 ----

test "a sheet that can't be saved exits with 3" with scenarios {
  with_tool(() => {
    failed = run_command("--seed 7 --out missing/sheet.svg")
    expect failed.exit_code == 3 and failed.stderr.contains("no such file or folder")
  })
}

test "a sheet that can't be saved leaves my old key" with scenarios {
  with_tool(() => {
    write_file("key.svg", "my old key\n")
    failed = run_command("--seed 2 --out missing/sheet.svg --key key.svg")
    expect failed.exit_code == 3 and failed.stdout == ""
    expect failed.stderr.contains("missing/sheet.svg")
    expect read_file("key.svg") == "my old key\n"
  })
}

test "a sheet that can't be saved leaves no new key" with scenarios {
  with_tool(() => {
    write_file("pages/old.svg", "my old sheet\n")
    failed = run_command("--seed 2 --out pages --key key.svg")
    expect failed.exit_code == 3 and failed.stdout == "" and failed.stderr.contains("pages")
    expect all_files() == Map.of_pairs([("pages/old.svg", copy "my old sheet\n".bytes)])
  })
}

test "no sheet is printed if its key can't be saved" with scenarios {
  with_tool(() => {
    failed = run_command("-s 7 -t 2 --key missing/key.svg")
    expect failed.exit_code == 3 and failed.stdout == ""
  })
}

test "a key that can't be saved leaves my old sheet" with scenarios {
  with_tool(() => {
    write_file("sheet.svg", "my old sheet\n")
    failed = run_command("--seed 7 --out sheet.svg --key missing/key.svg")
    expect failed.exit_code == 3 and failed.stdout == ""
    expect failed.stderr.contains("missing/key.svg")
    expect read_file("sheet.svg") == "my old sheet\n"
  })
}

// Returns the files that a small puzzle's run finds, in each way that it could.
fn each_start() -> Map<Text, List<u8>> {
  names = each<List<Text>>([], ["sheet.svg"], ["key.svg"], ["sheet.svg", "key.svg"])
  Map.of(names, name => (name, concat(["my old {name}"])))
}

test "whichever call to the disk fails, a run writes both pages or leaves both as they were"
    with scenarios {
  set_time_limit(120s)
  with_tool(() => {
    command = "-s 1 -t 2 -d 0 --key key.svg{each(" --out sheet.svg", "")}"
    before = each_start()
    main_host().edit_disk(disk => { disk.files = before })
    whole = run_command(command)
    after = all_files()
    expect whole.exit_code == 0 and after != before

    var calls_first = 0
    while main_host().edit_disk(disk => disk.failing_calls.is_empty()) {
      main_host().edit_disk(disk => {
        disk.files = before
        disk.failing_calls = [calls_first]
      })

      ended = run_command(command)
      expect ended == whole or ended.exit_code == 3

      // If the disk fails as `io.save` makes or removes its hidden draft, that may stay.
      var left = all_files()
      left.retain((name, _) => not file_trees.is_unfinished(name))
      expect left == if ended == whole { after } else { before }
      calls_first += 1
    }

    expect calls_first > 10
  })
}

test "with room for only part of its pages, a run prints nothing and leaves every file as it was"
    with scenarios {
  with_tool(() => {
    command = "-s 1 -t 2 -d 0 --key key.svg{each(" --out sheet.svg", "")}"
    expect run_command(command).exit_code == 0
    needed = all_files().values().sum(bytes => bytes.size)
    before = each_start()
    for room in [0, needed / 4, needed * 3 / 4, needed - 100] {
      main_host().edit_disk(disk => {
        disk.files = before
        disk.free_bytes = room
      })

      failed = run_command(command)
      expect failed.exit_code == 3 and failed.stdout == ""
      expect all_files() == before
    }
  })
}
