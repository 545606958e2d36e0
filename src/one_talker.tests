// Who gets each speech after [[talking: Ada]].
import server/scenarios
import ./drawing { any_silence, one_of, silent_or_silence, two_word_silence }
import ./main { expect_script }
import ./reading { disagree, explained, only_ada, talking, voices }

const hers = "Ada: the only one talking"
const still_hers = "Ada: same paragraph as the speech on line 3"
const still_unknown = "unknown: same paragraph as the speech on line 3"
const addressed = "unknown: the clues point to Ada, whom it addresses"

test "a turn's first speech has the reason, whichever has a clue" {
  paragraph = each(
    "“Go.” It rained. “Now.”",
    "Ada rose. “Go.” It rained. “Now.”",
    "“Go.” It rained. Ada rose. “Now.”",
    "“Go.” It rained. “Now,” she said.",
    "“Go.” It rained. “Now, Emeka.”",
  )
  expect explained([only_ada, paragraph]) == [hers, still_hers]
  expect explained([only_ada, "“Go.” “Now.”"]) == [hers, hers]
}

test "a turn is unknown if anybody else does anything in its action" {
  action = each(
    "Tunde sat.",
    "Amaka sat.",
    "Bola frowned.",
    "The nurse sat.",
    "He sat.",
    "She turned to Ada.",
    "Ada rose as Tunde came in.",
  )
  speech = each("“Go.”", "“Go, Ada.”", "“Go, Emeka.”")
  expect explained([
    only_ada,
    each("{action} {speech}", "{speech} {action}", "It rained. {speech} {action}"),
  ]) == [disagree]
}

test "a turn is unknown just when its pronoun can't mean the talker" {
  expect explained([
    only_ada,
    each("“Go,” he said.", "“Go,” she said to Ada.", "Ada sat. “Go,” he said."),
  ]) == [disagree]
  expect explained([talking("I"), "“Go,” she said."]) == [disagree]
  expect voices([talking("Chidi"), "“Go,” she said.", "“Go,” he said."]) == "Chidi Chidi"
}

test "a line that addresses the talker, or may, isn't hers" {
  paragraph = each("“Ada, come.”", "“Ada.”", "Ada sat. “Go, Ada.”", "“Go, Ada,” she said.")
  expect explained([only_ada, paragraph, "“Yes?”"]) == [addressed, hers]
  expect explained([only_ada, "“Go.” It rained. “Now, Ada.”"]) == [still_unknown, addressed]
  expect explained([only_ada, each("“It’s me, Ada.”", "“Ada speaking.”", "“This is Ada.”")])
    == [hers]
}

test "a clue against the talker takes the whole turn, unless she's already its speaker" {
  end = each("“Now,” he said.", "He rose. “Now.”")
  expect explained([only_ada, "“Go.” It rained. {end}"]) == [disagree, still_unknown]
  start = each("Ada rose. “Go.”", "She rose. “Go.”", "“Go,” she said.")
  expect explained([only_ada, "{start} It rained. {end}"]) == [hers, disagree]
  expect explained([only_ada, "“Go.” It rained. Tunde rose. “Now.”"]) == [hers, disagree]
  expect explained([only_ada, "Tunde rose. “Go.” Ada sat. “Now.”"]) == [disagree, hers]
}

test "a paragraph keeps anybody's label or tag, backward as well as forward" {
  (speech, voice) = each(
    ("“Now,” said Tunde.", "Tunde"),
    ("[[Amaka]] “Now.”", "Amaka"),
    ("“Now,” said the nurse.", "unknown"),
  )
  expect voices([only_ada, "“Go.” It rained. {speech} It rained. “Sit.”", "“Yes.”"])
    == "{voice} {voice} {voice} Ada"
  expect voices([only_ada, "“Go!” Emeka replied, “Never.”"]) == "Ada Emeka"
}

test "a doubtful quotation is still unknown" {
  expect explained([only_ada, "Ada called him “Professor.”", "“Seven."]) == [
    "unknown: quoted in mid-sentence, so it may not be speech",
    "unknown: a closing quotation mark is missing",
  ]
}

test "anybody's silence in two words is nobody's action, so it doesn't interrupt her" {
  for _ in 0..300 {
    person = one_of(["Emeka", "He", "The nurse", "Ada", "Emeka and Tunde"])
    silence =
      "{person} {one_of(["said nothing", "did not reply", "sat and was {two_word_silence()}"])}."
    paragraph = one_of(["{silence} “Well?”", "“Well?” {silence}"])
    expect (paragraph, explained([only_ada, "“Go.”", paragraph, "“Now.”"]))
      == (paragraph, [hers, hers, hers])
  }
}

test "silent and silence don't keep a sentence from being somebody else's action" {
  for _ in 0..300 {
    person = one_of(["Emeka", "He", "The nurse", "Bola", "Emeka and Tunde", "Ada rose as Tunde"])
    action = one_of([
      "{person} stood in the %.",
      "After a % minute Emeka cleared his throat.",
      "She turned to Ada in the %.",
    ])
    scene = one_of(["{action} “Amen.”", "“Amen.” {action}", "Ada said nothing. “Amen.” {action}"])
    paragraph = scene.replace("%", silent_or_silence())
    expect (paragraph, explained([only_ada, "“Go.”", paragraph, "“Now.”"]))
      == (paragraph, [hers, disagree, hers])
  }
}

test "her own silence or nobody's doesn't interrupt her, nor one with both kinds in it" {
  for _ in 0..200 {
    silence = one_of([
      "{one_of(["Ada", "She", "The line", "There"])} was {any_silence()}.",
      "Silence followed.",
      "Emeka stood in silence and said nothing.",
    ])
    paragraph = one_of(["{silence} “Well?”", "“Well?” {silence}"])
    expect (paragraph, explained([only_ada, paragraph])) == (paragraph, [hers])
  }
}

test "a silence doesn't hide the action after a speech" {
  silence = each("Emeka said nothing", "Ada said nothing", "Ada was silent", "She was silent")
  expect explained([only_ada, "{silence}. “Amen.” Tunde sat."]) == [disagree]
}

test "only somebody else's silence parts a paragraph's speeches" {
  expect explained([only_ada, "“Go.” {each("Silence.", "Ada said nothing.")} “Now.”"])
    == [hers, still_hers]
  expect explained([only_ada, "“Go.” {each("Emeka", "He")} said nothing. “Now.”"]) == [hers, hers]
}

test "nothing interrupts the only one talking" with scenarios {
  chapter = """
    [[talking: Ada]]

    “Hello? Yes, speaking.”

    The line crackled.

    “Emeka, slow down. Which hospital?”

    “Will they take a transfer?” There was no answer.

    “Hello? Hello?”
    """
  script = """
    ADA  (line 3: the only one talking)
        “Hello? Yes, speaking.”

    NARRATOR
        The line crackled.

    ADA  (line 7: the only one talking)
        “Emeka, slow down. Which hospital?”

    ADA  (line 9: the only one talking)
        “Will they take a transfer?”
    NARRATOR
        There was no answer.

    ADA  (line 11: the only one talking)
        “Hello? Hello?”

    """
  expect_script(chapter, script)
}

test "labels and tags still give lines to others while one person is talking" with scenarios {
  chapter = """
    [[talking: Dr. Okafor]]

    “I am coming now.”

    “Make I bring the motor?” said Tunde. “E get fuel.”

    “Yes. Now.”

    [[Emeka]] “Hurry.”

    “Ward six,” said the nurse.

    “Thank you.”
    """
  script = """
    ADA  (line 3: the only one talking)
        “I am coming now.”

    TUNDE  (line 5: speech tag "said Tunde")
        “Make I bring the motor?”
    NARRATOR
        said Tunde.
    TUNDE  (line 5: same paragraph as the speech on line 5)
        “E get fuel.”

    ADA  (line 7: the only one talking)
        “Yes. Now.”

    EMEKA  (line 9: editor's label)
        “Hurry.”

    UNKNOWN  (line 11: "said the nurse" doesn't name one member of the cast)
        “Ward six,”
    NARRATOR
        said the nurse.

    ADA  (line 13: the only one talking)
        “Thank you.”

    """
  expect_script(chapter, script, unknown: "line 11")
}

test "somebody else's action or pronoun takes a turn from the only one talking" with scenarios {
  chapter = """
    [[talking: Ada]]

    Ada stood up. “Let us pray.”

    Tunde bowed his head. “Amen.”

    “Keep this house,” she said. “Keep the road.”

    “Amen,” he said.

    “And keep us.”
    """
  script = """
    NARRATOR
        Ada stood up.
    ADA  (line 3: the only one talking)
        “Let us pray.”

    NARRATOR
        Tunde bowed his head.
    UNKNOWN  (line 5: the clues disagree)
        “Amen.”

    ADA  (line 7: the only one talking)
        “Keep this house,”
    NARRATOR
        she said.
    ADA  (line 7: same paragraph as the speech on line 7)
        “Keep the road.”

    UNKNOWN  (line 9: the clues disagree)
        “Amen,”
    NARRATOR
        he said.

    ADA  (line 11: the only one talking)
        “And keep us.”

    """
  expect_script(chapter, script, unknown: "lines 5, 9")
}

test "the only one talking keeps a continued speech, and stops at a scene break" with scenarios {
  chapter = """
    [[talking: Emeka]]

    “Long ago the tortoise had a smooth shell.

    “Then he went to a feast in the sky.”

    * * *

    “Is that the end?”
    """
  script = """
    EMEKA  (line 3: the only one talking)
        “Long ago the tortoise had a smooth shell.

    EMEKA  (line 5: continues the speech on line 3)
        “Then he went to a feast in the sky.”

    SCENE BREAK
        * * *

    UNKNOWN  (line 9: nothing says who speaks)
        “Is that the end?”

    """
  expect_script(chapter, script, unknown: "line 9")
}

test "the only one talking doesn't get the line of somebody who breaks a silence" with scenarios {
  chapter = """
    [[talking: Ada]]

    “Emeka, I am tired.” Emeka offered her a chair.

    Ada froze. “Who is this?” Emeka asked the caller.

    Tunde broke the silence. “Amen.”

    After a long silence Emeka cleared his throat. “I’m sorry.”

    Emeka said nothing. “Hello?”

    Silence followed. “Are you there?”
    """
  script = """
    UNKNOWN  (line 3: the clues disagree)
        “Emeka, I am tired.”
    NARRATOR
        Emeka offered her a chair.

    NARRATOR
        Ada froze.
    UNKNOWN  (line 5: the clues disagree)
        “Who is this?”
    NARRATOR
        Emeka asked the caller.

    NARRATOR
        Tunde broke the silence.
    UNKNOWN  (line 7: the clues disagree)
        “Amen.”

    NARRATOR
        After a long silence Emeka cleared his throat.
    UNKNOWN  (line 9: the clues disagree)
        “I’m sorry.”

    NARRATOR
        Emeka said nothing.
    ADA  (line 11: the only one talking)
        “Hello?”

    NARRATOR
        Silence followed.
    ADA  (line 13: the only one talking)
        “Are you there?”

    """
  expect_script(chapter, script, unknown: "lines 3, 5, 7, 9")
}

test "the only one talking can give her own name, but isn't given a call to it" with scenarios {
  chapter = """
    [[talking: Ada]]

    “Hello?”

    “Ada, is that you?”

    “It’s me, Ada.”

    Emeka was silent. “Are you there?”
    """
  script = """
    ADA  (line 3: the only one talking)
        “Hello?”

    UNKNOWN  (line 5: the clues point to Ada, whom it addresses)
        “Ada, is that you?”

    ADA  (line 7: the only one talking)
        “It’s me, Ada.”

    NARRATOR
        Emeka was silent.
    UNKNOWN  (line 9: the clues disagree)
        “Are you there?”

    """
  expect_script(chapter, script, unknown: "lines 5, 9")
}
