// A verb of speaking that's somebody else's doesn't give a line to its sentence's subject.
import server/scenarios
import ./drawing { any_talkers, one_of }
import ./main { expect_script }
import ./reading { last_voice, voices }

test "a tag's verb isn't taken past somebody else to the sentence's first subject" {
  tag = each(
    "Ada greeted Emeka, who smiled and said,",
    "When Ada came in Emeka looked up and said,",
    "Ada knocked and the mechanic came out and said,",
    "Ada greeted the mechanic and she smiled and said,",
  )
  expect voices(["{tag} “No.”"]) == "unknown"
}

expect voices(["“Come,” Ada told Emeka, who said, “No.”"]) == "Ada unknown"

test "a tag doesn't hide somebody else's, later in its sentence" {
  for _ in 0..200 {
    tag = one_of(["Ada said", "said Ada", "Ada pointed out", "Ada rose"])
    link = one_of([", and", ", but", ", to which", ", and this time", ", and from the kitchen"])
    start = "{any_talkers()}“Go,” {tag}{link}"
    chapter = "{start} {one_of(["Emeka", "he"])} {one_of(["replied", "softly said"])}, “No.”"
    expect (chapter, last_voice(chapter)) != (chapter, "Ada")
    stranger = "{any_talkers()}“Go,” {tag}, and the mechanic replied, “No.”"
    expect (stranger, last_voice(stranger)) == (stranger, "unknown")
    again = "{start} Ada shouted, “No.”"
    expect (again, last_voice(again)) == (again, "Ada")
  }
}

// Somebody whom Ada can meet or see.
fn any_object() -> Text {
  one_of([
    "Emeka",
    "the tortoise",
    "Bola",
    "Mrs. Obi",
    "the nurse",
    "a tall man",
    "her mother",
    "Emeka’s mother",
    "two men",
    "the children",
    "somebody",
    "him",
    "her",
  ])
}

// Ada as the subject of a sentence that leads into a speech, whose verb comes next.
fn ada_leads() -> Text {
  any_talkers() + one_of(["Ada", "Ada sat. She", "“Go,” said Ada, and", "Ada smiled and"])
}

test "a verb after another person and who is never Ada's" {
  for _ in 0..400 {
    person = one_of([any_object(), "the mechanic", "the tall mechanic"])
    deed =
      one_of(["smiled and said", "smiles and says", "was at the gate, shouting", "softly said"])
    chapter = "{ada_leads()} greeted {person}{one_of(["", ","])} who {deed}, “No.”"
    expect (chapter, last_voice(chapter)) == (chapter, "unknown")
  }
}

test "nor is what she hears, sees, watches or finds somebody say" {
  for _ in 0..600 {
    notices =
      one_of(["heard", "hears", "overheard", "saw", "could see", "watched", "found", "finds"])
    deed = one_of([
      "{one_of(["", "turn and ", "laugh and then "])}{one_of(["say", "ask", "shout", "cry", "beg"])}",
      "{one_of(["", "at the gate, ", "standing there, "])}{one_of(["shouting", "saying", "screaming"])}",
    ])
    person = one_of([any_object(), "Emeka and Tunde"])
    chapter = "{ada_leads()} {notices} {person} {deed}, “No.”"
    expect (chapter, last_voice(chapter)) == (chapter, "unknown")
  }

  expect last_voice("Ada heard the mechanic laugh and say, “No.”") == "unknown"
  expect last_voice("“No,” Ada {each("saw Emeka shout", "met a man who smiled and said")}.")
    == "unknown"
}

test "her own verb stays hers, whoever or whatever else is in its sentence" {
  tag = each(
    "Ada saw {any_object()} and said",
    "Ada saw Emeka smiling and said",
    "Ada saw Emeka and said, smiling",
    "Ada saw Emeka and gave the order",
    "Ada said, seeing Emeka frown",
    "Ada turned to {any_object()}, saying",
    "Ada found the key, shouting",
    "Ada found her keys, shouting",
    "Ada found Emeka’s key, shouting",
    "Ada found it for Emeka, saying",
    "Ada, who had been quiet, said",
    "Ada wondered who had come and said",
    "Ada asked the man who sold yams",
    "“Go,” said Ada, who smiled and added",
    "When Emeka saw Tunde, Ada said",
  )
  expect last_voice("{tag}, “No.”") == "Ada"
}

test "a tag is unknown when its verb may be somebody else's" with scenarios {
  chapter = """
    Ada greeted the nurse, who smiled and said, “Come in.”

    * * *

    Ada heard Emeka laugh and say, “No.”

    * * *

    Ada found Emeka at the gate, shouting, “Open up!”

    * * *

    Ada saw Emeka and said, “At last.”

    * * *

    Ada turned to Emeka, saying, “Go.”

    * * *

    Ada, who had been quiet, said, “Stay.”
    """
  script = """
    NARRATOR
        Ada greeted the nurse, who smiled and said,
    UNKNOWN  (line 1: "Ada greeted the … and said" doesn't name one member of the cast)
        “Come in.”

    SCENE BREAK
        * * *

    NARRATOR
        Ada heard Emeka laugh and say,
    UNKNOWN  (line 5: "Ada heard Emeka laugh and say" doesn't name one member of the cast)
        “No.”

    SCENE BREAK
        * * *

    NARRATOR
        Ada found Emeka at the gate, shouting,
    UNKNOWN  (line 9: "Ada found Emeka … gate, shouting" doesn't name one member of the cast)
        “Open up!”

    SCENE BREAK
        * * *

    NARRATOR
        Ada saw Emeka and said,
    ADA  (line 13: speech tag "Ada saw Emeka and said")
        “At last.”

    SCENE BREAK
        * * *

    NARRATOR
        Ada turned to Emeka, saying,
    ADA  (line 17: speech tag "Ada turned to Emeka, saying")
        “Go.”

    SCENE BREAK
        * * *

    NARRATOR
        Ada, who had been quiet, said,
    ADA  (line 21: speech tag "Ada, who had been quiet, said")
        “Stay.”

    """
  expect_script(chapter, script, unknown: "lines 1, 5, 9")
}
