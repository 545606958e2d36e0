// Where a quotation opens and closes, in any kind of mark.
import sim
import server/scenarios
import ./drawing { Marks, in_marks, one_of, opening_turns }
import ./main { expect_script }
import ./pieces { marked }
import ./reading { explained, people, read_by, spoken }
import ./script

test "finds speech in every style of mark" {
  (a, z) = each(("\"", "\""), ("“", "”"), ("‘", "’"), ("'", "'"), ("«", "»"), ("“", "\""))
  expect marked("{a}Come,{z} said Ada, {a}and eat.{z}")
    == "<{a}Come,{z}> said Ada, <{a}and eat.{z}>"
  expect marked("{a}Yes{z} said Ada. {a}Go{z}, she said.")
    == "<{a}Yes{z}> said Ada. <{a}Go{z},> she said."
  expect marked("{a}Wait{z}—she rose—{a}for me.{z}") == "<{a}Wait{z}>—she rose—<{a}for me.{z}>"
  expect marked("{a}I was—{z} Ada said,{a}Go.{z}") == "<{a}I was—{z}> Ada said,<{a}Go.{z}>"
}

expect marked("Come here,” said Ada.") == "?<Come here,”> said Ada."
expect marked("“I was—“ Ada stopped.") == "<“I was—“> Ada stopped."

expect marked("*“Go,”* she said. She said “Go”.") == "<*“Go,”*> she said. She said <“Go”.>"
expect marked("Ada sat. \" Yes \" said Emeka.") == "Ada sat. <\" Yes \"> said Emeka."

test "a quotation inside a speech is part of it" {
  speech =
    each("“He said, ‘Go.’”", "‘He said, “Go.”’", "“He said “go” to me.”", "\"'Go,' he said.\"")
  expect marked("{speech} Ada sat.") == "<{speech}> Ada sat."
}

test "a speech can begin with a word like till, and can have inches in it" {
  expect marked("‘Wait,’ said Ada, ‘till I call.’") == "<‘Wait,’> said Ada, <‘till I call.’>"
  expect marked("“Get the 32\" screen,” said Ada.") == "<“Get the 32\" screen,”> said Ada."
  expect marked("[[Ada]] \"He is 6'2\" tall.\"") == "[[Ada]] <\"He is 6'2\" tall.\">"
}

test "a speech is read whole in any marks, whatever it begins with or measures" (marks: Marks) {
  if marks is :emphasized { return }
  for _ in 0..40 {
    lead = one_of(["", "Ada said, ", "Ada sat. ", "<Wait,> said Ada, ", "<Wait>—Ada rose—"])
    first = one_of(["till", "til", "round", "cause", "cos", "bout", "em", "tis", "90s", "and"])
    rest = one_of(["I call", "the 32\" screen", "he is 6'2\" tall", "a 5” nail", "we get ’em"])
    end = one_of([".>", ",> Ada said.", ".> Ada sat. <Go.>", " at 5> said Ada. <Go.>"])
    scene = "{lead}<{first} {rest}{end}"
    expected = scene.split('<').list()[1..].map(part => "<{part.cut('>').0}>")
    chapter = in_marks(scene, marks)
    read = script.make(chapter, people)
      .filter(cue => cue.piece.kind is :speech(_))
      .map(cue => copy cue.piece.text)
    expect (chapter, read) == (chapter, expected.map(speech => in_marks(speech, marks)))
  }
}

test "a speech is read the same with no space before it, whatever it begins with" (marks: Marks) {
  if marks is :emphasized { return }
  for _ in 0..40 {
    ellipsis = one_of(["...", "…", "... "])
    (lead, first) = sim.one_of([
      (one_of(["Tunde turned,", "Tunde sighed.", "Tunde said:"]), copy ellipsis),
      (
        one_of(["Tunde said,", "<Well,> Tunde added,"]),
        one_of([ellipsis, "", "—", "*so* ", "₦500 ", "500 ", "(so) "]),
      ),
    ])
    scene = in_marks("{opening_turns()}{lead}%<{first}and then he left.> <Why?>", marks)
    (tight, spaced) = (scene.replace("%", ""), scene.replace("%", " "))
    expect (tight, spoken(tight), explained([tight]))
      == (tight, spoken(spaced), explained([spaced]))
  }
}

test "a mark before an ellipsis still closes a speech that's open" (marks: Marks) {
  if marks is :emphasized { return }
  speech = in_marks(each("<So he said,>", "<Wait!>", "<Abide,\n\nwith me,\n\nLord,>"), marks)
  chapter = "[[Ada]] {speech}{each("...", "…")}and she sat. {in_marks("<Go,>", marks)} said Emeka."
  expect read_by("Ada", chapter).trim_suffix("...") == unicode.words(speech).join(" ")
}

test "a speech that begins with an ellipsis needs no space before it" with scenarios {
  chapter = """
    Tunde said,"...and then he left."

    Ada asked,“…and the money?”
    """
  script = """
    NARRATOR
        Tunde said,
    TUNDE  (line 1: speech tag "Tunde said")
        "...and then he left."

    NARRATOR
        Ada asked,
    ADA  (line 3: speech tag "Ada asked")
        “…and the money?”

    """
  expect_script(chapter, script)
}
