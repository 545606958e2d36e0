// A labeled song has a paragraph to a line, and marks only at its two ends.
import sim
import ./drawing { Marks, in_marks, one_of }
import ./pieces { marked }
import ./reading { explained, people, read_by, voices }
import ./script

test "a label covers a song, which is one turn" {
  continues = "Ada: continues the speech on line 1"
  expect explained([
    "[[Ada]] “Abide with me,",
    "Fast falls the eventide.",
    "The darkness deepens,",
    "Lord, with me abide,” she sang.",
    "“Enough,” said Emeka.",
    "“One more verse.”",
  ])
    == [
      "Ada: editor's label",
      continues,
      continues,
      continues,
      "Emeka: speech tag \"said Emeka\"",
      "Ada: taking turns, after lines 1 and 9",
    ]
}

test "a labeled speech doesn't run on to a scene break or an opening mark" {
  expect explained([
    "[[Ada]] “Abide with me,",
    "The rain went on.",
    "* * *",
    "Lord, with me abide.”",
    "[[Chidi]] “I am going.",
    "The door closed.",
    "“Wait,” said Emeka.",
  ])
    == [
      "Ada: editor's label",
      "unknown: an opening quotation mark is missing",
      "Chidi: editor's label",
      "Emeka: speech tag \"said Emeka\"",
    ]
}

test "a song's last line ends as any speech does, and its paragraph goes on" {
  expect marked("[[Ada]] “One\n\nTwo,\n\nThree”. Ada sat. “Go.”")
    == "[[Ada]] <“One\n\n>~+<Two,\n\n>~+<Three”.> Ada sat. <“Go.”>"
}

test "a quotation inside a song addresses nobody" {
  line = each("‘Emeka, come,’ she cried,", "She cried, ‘Emeka, come,’")
  expect voices(["[[Ada]] “One,\n\n{line}\n\nTwo.”\n\n“Yes?”"]) == "Ada Ada Ada unknown"
}

// A line that has no quotation mark of the song's own kind, though it may seem to.
fn song_line(marks: Marks) -> Text {
  inner: Marks = if marks is :single | :straight_single { :double } else { :single }
  one_of([
    "Fast falls the eventide.",
    "    the darkness deepens,",
    "Emeka said,",
    "O’er the boys’ quarters,",
    "’Tis grace, and I’m goin’ home!",
    "Stay, 'til the morning,",
    "On a 32\" screen,",
    in_marks("<Come,> said Emeka,", inner),
  ])
}

test "a label covers a song in any marks, from end to end and no further" (marks: Marks) {
  if marks is :emphasized { return }
  for _ in 0..40 {
    voice = one_of(["Tunde", "narrator", "unknown"])
    var lines: List<Text> = [one_of(["<Abide with me,", "<Listen.\n\n<Abide with me,"])]
    for _ in 0..Sim.below(4) {
      doubtful = one_of(["Thro’ the night,", "Keep on rollin’", "Rollin’ I sang,", "'Twas grace,"])
      lines.push(one_of([song_line(marks), doubtful]))
    }

    lines.push(song_line(marks) + one_of([">", " abide>"]))
    song = in_marks(lines.join("\n\n"), marks)
    rest = one_of(["", " she sang.", ", she sang.", " sang Ada.\n\nIt was the boys’."])
      + one_of([" ", "\n\n"])
      + one_of(["", "[[Emeka]] "])
    reply = in_marks("<Enough,>", marks)
    chapter = "[[{voice}]] {song}{rest}{reply} said Emeka."
    expect (chapter, read_by(voice, chapter).trim_suffix(","), read_by("Emeka", chapter))
      == (chapter, unicode.words(song).join(" "), reply)
  }
}

test "narration after an open speech stays narration, unless it's a labeled song" (marks: Marks) {
  if marks is :emphasized { return }
  (label, rest) = each(
    ("", "Abide.>"),
    ("[[Ada]] <Well,> she said. ", "Abide.>"),
    ("[[Ada]] ", "The end came."),
    ("[[Ada]] ", "***\n\nAbide.>"),
    ("[[Ada]] ", "\n\nAbide.>"),
    ("[[Ada]] ", "Chapter Two\n\nAbide.>"),
    ("[[Ada]] ", "<Wait,> said Emeka.\n\nAbide.>"),
    ("[[Ada]] ", "Emeka said, <till I call.>"),
    ("[[Ada]] ", "<90s music,> said Emeka."),
    ("[[Ada]] ", "Emeka sat. \" Yes \" he said."),
    ("[[Ada]] ", "[[Emeka]] «No.» [[Emeka]] “No.”\n\nAbide.>"),
    ("[[Ada]] ", "Then [[Emeka]] «No.» Abide.>"),
    ("[[Ada]] ", "Felix’ father sat."),
    ("[[Ada]] ", "He took the boys’ 32\" screen."),
  )
  chapter = in_marks("{label}<I am going.\n\nThe door closed.\n\n{rest}", marks)
  door = script.make(chapter, people).first_where(cue => cue.piece.text.contains("door"))
  expect door?.piece.kind == :narration
}
