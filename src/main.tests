// These tests run the real main on a simulated machine.
import server/scenarios { CommandResult, run_command, start_command }
import ./drawing { one_of }

fn with_tool(scene: fn()) {
  scenarios.run(
    main,
    autostart: false,
    files: [("cast", "Ada\nEmeka\n"), ("chapter", "It rained.\n***\nIt stopped.\n")],
    scene,
  )
}

const three = "Ada (she): Dr. Okafor\nEmeka (he): Chief\nTunde (he)\n"

// Runs the command on a chapter, and checks all that it prints. `unknown` is the lines that it
// lists.
pub fn expect_script(chapter: Str, script: Str, unknown: Str = "", cast_list: Str = three) {
  stderr = if unknown.is_empty() { "" } else { "who-says: the speaker is unknown on {unknown}\n" }
  scenarios.run(main, autostart: false, files: [("cast", cast_list)], () => {
    expect run_command("cast", input: chapter) == CommandResult { stdout: script, stderr }
  })
}

test "README.md's example runs as shown" with scenarios {
  chapter = """
    “Is there diesel?” asked Dr. Okafor.

    “None,” said Emeka.

    “Then we shall eat in the dark.”

    The lamp went out.

    “Who has the matches?”
    """
  script = """
    ADA  (line 1: speech tag "asked Dr. Okafor")
        “Is there diesel?”
    NARRATOR
        asked Dr. Okafor.

    EMEKA  (line 3: speech tag "said Emeka")
        “None,”
    NARRATOR
        said Emeka.

    ADA  (line 5: taking turns, after lines 1 and 3)
        “Then we shall eat in the dark.”

    NARRATOR
        The lamp went out.

    EMEKA  (line 9: editor's label)
        “Who has the matches?”

    """
  scenarios.run(
    main,
    autostart: false,
    files: [("cast", "Ada (she): Dr. Okafor\nEmeka (he): Chief\n")],
    () => {
      expect run_command("cast", input: chapter).stderr
        == "who-says: the speaker is unknown on line 9\n"
      expect run_command("cast", input: chapter.replace("“Who", "[[Emeka]] “Who"))
        == CommandResult { stdout: script }
    },
  )
}

test "prints the script of a file" with scenarios {
  expected = "NARRATOR\n    It rained.\n\nSCENE BREAK\n    ***\n\nNARRATOR\n    It stopped.\n"
  with_tool(() => {
    expect run_command("cast chapter") == CommandResult { stdout: expected }
  })
}

test "reads standard input, in the style that's asked for" with scenarios {
  with_tool(() => {
    expect run_command("cast --paragraphs wrapped", input: "One.\r\nTwo.").stdout
      == "NARRATOR\n    One. Two.\n"
    expect run_command("cast", input: "") == CommandResult {}
  })
}

test "reports a file that can't be used" with scenarios {
  with_tool(() => {
    expect run_command("chapter") == CommandResult {
      exit_code: 1,
      stderr: "who-says: chapter, line 1: \"It rained.\" isn't a name; "
        + "write a line as NAME (she): NICKNAME, TITLE\n",
    }

    expect run_command("cast x")
      == CommandResult { exit_code: 2, stderr: "who-says: \"x\": no such file or folder\n" }
    expect run_command("cast", input: [0xff]) == CommandResult {
      exit_code: 1,
      stderr: "who-says: standard input, line 1: this isn't UTF-8 text\n",
    }
  })
}

test "a label is left out of the script, and a wrong one stops it" with scenarios {
  with_tool(() => {
    expect run_command("cast", input: "[[Ada]] “Go.”").stdout
      == "ADA  (line 1: editor's label)\n    “Go.”\n"
    expect run_command("cast", input: "It rained.\n[[Bola]] “Go.”") == CommandResult {
      exit_code: 1,
      stderr: "who-says: standard input, line 2: [[Bola]] isn't in the cast list\n",
    }
  })
}

test "lists the lines that need a label" with scenarios {
  with_tool(() => {
    result = run_command("cast", input: "“One.” “Two.”\n“Three,” said Ada.\n“Four.”")
    expect result.exit_code == 0
      and result.stderr == "who-says: the speaker is unknown on lines 1, 3\n"
  })
}

test "a reader that goes away ends the tool with 141" with scenarios {
  with_tool(() => {
    process = start_command("cast chapter")
    process.close_output()
    expect process.wait_for_exit(1m) == 141
  })
}

test "a word processor's line breaks end lines too" with scenarios {
  with_tool(() => {
    expect run_command("cast", input: "It rained.\u{2028}***\u{b}It stopped.").stdout
      == run_command("cast chapter").stdout
  })
}

test "lists a speech that only an apostrophe carries into the next paragraph" with scenarios {
  with_tool(() => {
    result = run_command("cast", input: "‘Big boys’ never paid.\n\n‘Read one,’ said Emeka.")
    expect result.stdout.starts_with("EMEKA  (line 1:")
    expect (result.exit_code, result.stderr) == (0, "who-says: check the apostrophe on line 1\n")
  })
}

test "lists just the unlabeled speeches that would have closed at an apostrophe" with scenarios {
  with_tool(() => {
    for _ in 0..60 {
      // A % marks each line that has to be listed.
      var chapter = ""
      for _ in 0..4 {
        chapter.add(one_of([
          "%‘Big boys’ never paid.\n\n‘Read one,’ said Emeka.",
          "%'Big boys' never paid.\n\n[[Emeka]] 'Read one.'",
          "Ada sat and\nsaid, %‘Go to\nthe boys’ room.\n\nAnd wait.’",
          "Ada said, ‘Go.\n\n%‘I am goin’ home.\n\n%‘So is James’ son.\n\n‘Go.’",
          "[[Ada]] ‘Go.’ She sat. %‘It is the boys’ turn.\n\n‘Go.’",
          "[[Ada]] ‘Go to the boys’ room.\n\n‘Then the girls’ room.\n\n‘Go.’",
          "[[narrator]] ‘Big boys’ never paid.\n\n‘Read one,’ said Emeka.",
          "‘It is the boys’ turn.’\n\n‘Go.’",
          "‘It is the boys’ turn.\n\nIt rained.",
          "‘It is the boys’ turn.\n\n“Go.”",
          "“It is the boys’ turn.\n\n“Go.”",
          "‘Don’t get ’em.\n\n‘Go.’",
        ]))
        chapter.add("\n\n")
      }

      var lines = List<Text>()
      for index, line in chapter.lines() {
        if line.has('%') { lines.push("{index + 1}") }
      }

      expected: List<Text> = match lines.size {
        0 => []
        1 => ["who-says: check the apostrophe on line {lines[0]}"]
        else => ["who-says: check the apostrophe on lines {lines.join(", ")}"]
      }

      result = run_command("cast --paragraphs wrapped", input: chapter.replace("%", ""))
      listed =
        result.stderr.lines().filter(line => not line.contains("unknown")).map(line => copy line)
      expect (chapter, result.exit_code, listed) == (chapter, 0, expected)
    }
  })
}

test "a conversation with no speech stops the run" with scenarios {
  with_tool(() => {
    chapter = "“Go,” said Ada.\n\n[[talking: Ada, Emeka]]\n\n* * *\n\n“No,” said Emeka.\n"
    expect run_command("cast", input: chapter) == CommandResult {
      exit_code: 1,
      stderr: "who-says: standard input, line 3: "
        + "nobody speaks between [[talking: …]] and the end of its conversation\n",
    }
  })
}

test "reads a file with a byte-order mark, CR LF, angle marks and accents" with scenarios {
  cast_list = "# The family\nAdaeze Okafor (she): Ada, Dr. Okafor\nAdé (he)\n"
  chapter =
    "\u{feff}«Adé, come here,» said Dr. Okafor.\r\n\r\n«I am coming.»\r\n\r\n«Wait,» said Ade.\r\n"
  script = """
    ADAEZE OKAFOR  (line 1: speech tag "said Dr. Okafor")
        «Adé, come here,»
    NARRATOR
        said Dr. Okafor.

    ADÉ  (line 3: addressed by name in the turn on line 1)
        «I am coming.»

    UNKNOWN  (line 5: "said Ade" doesn't name one member of the cast)
        «Wait,»
    NARRATOR
        said Ade.

    """
  scenarios.run(main, autostart: false, files: [("cast", cast_list), ("chapter", chapter)], () => {
    expect run_command("cast chapter")
      == CommandResult { stdout: script, stderr: "who-says: the speaker is unknown on line 5\n" }
  })
}

test "with --paragraphs wrapped, a line that ends a sentence needn't end its paragraph"
    with scenarios {
  chapter = """
    “Go,” said Ada.
    “Now.”

    “No,” said Emeka.
    """
  script = """
    ADA  (line 1: speech tag "said Ada")
        “Go,”
    NARRATOR
        said Ada.
    ADA  (line 2: same paragraph as the speech on line 1)
        “Now.”

    EMEKA  (line 4: speech tag "said Emeka")
        “No,”
    NARRATOR
        said Emeka.

    """
  with_tool(() => {
    expect run_command("cast --paragraphs wrapped", input: chapter)
      == CommandResult { stdout: script }
  })
}

test "a label with a name that two characters share stops the run" with scenarios {
  scenarios.run(
    main,
    autostart: false,
    files: [("cast", "Ngozi (she): Mama\nPatience (she): Mama\n")],
    () => {
      expect run_command("cast", input: "It rained.\n\n[[Mama]] “Come in.”\n") == CommandResult {
        exit_code: 1,
        stderr: "who-says: standard input, line 3: "
          + "[[Mama]] could be Ngozi or Patience; use the full name\n",
      }
    },
  )
}
