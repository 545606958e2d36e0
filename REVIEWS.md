# Reviews
Bugs 1 to 4, 9, 10 and 16 below have since been fixed, and so has `~ Chapter Two ~` in 14. Some of their lines are now unknown and listed. The other bugs still stand.

## 2027-01-09, of e4c5c4a
I read the code and its claims, and ran about 400 handwritten passages through the built program: tags, actions, addresses, marks, headings, layouts, labels and both kinds of conversation. I also tried odd cast lists, an empty file, one cut short, UTF-16, and the script as its own input.

These found nothing:
- 120,000 random jumbles of words, marks and labels gave no crash, and no lost, split or repeated word.
- In 25,000 random scenes, with one talker, two or none, no confirming label changed a voice, and nothing crossed `* * *`.
- A 4 MB novel and 14 repetitive inputs of 0.4 to 4 MB each took under a second.

### Bugs, worst first
The cast is `Ada (she)` and `Emeka (he)`, and ¶ stands for a blank line. Each wrong voice comes with exit code 0, and isn't listed on standard error.

**1. A line goes to Ada though its own sentence says that Emeka speaks it.**

    Ada opened the door. “You are late,” Emeka pointed out.

It should be Emeka's, or at least unknown, since a tag outranks an action and clues that disagree give unknown. It goes to Ada, as `action beside it, "Ada opened the door"`. So it does with `Emeka cut in` and `he noted`, though `Bola noted` is unknown. These are Ada's too, even with verbs that the program knows:
- `Ada opened the door. “Where were you?” Emeka asked his sister.` With `asked her` it's Emeka's.
- `Ada opened the door. “Go away!” Emeka shouted across the room.`
- The second speech of `“Go,” said Ada. “No,” Emeka cut in.`

After `[[talking: Ada, Emeka]]`, the lines that are counted from such a speech are swapped as well. After `[[talking: Ada]]`, she gets `Ada froze. “Who is this?” Emeka asked the caller.` and `“Who is this?” Emeka asked the silent room.`

**2. In wrapped text with indented paragraphs, a reply goes to the last speaker.** Every paragraph here has its indent:

```
    Ada came home late that evening, long after the lamps
had been lit, and found her brother on the step.
    “Come inside and eat something before the rain begins
again,” said Ada.
    “No,” said Emeka.
    “Why not?”
```

Line 6 is a new paragraph, and should be Ada's by turns, as it is when the indents are taken out. It goes to Emeka, as `same paragraph as the speech on line 5`, even with `--paragraphs wrapped`. In a 25-paragraph chapter that was indented with spaces or with tabs, all five such replies were wrong. A `[[talking: Ada, Emeka]]` line between lines 5 and 6 is refused, as not being between paragraphs. README.md's limit on wrapped replies is only for text whose paragraphs are parted by blank lines.

**3. Somebody else's verb of speaking is taken for Ada's tag.**

    Ada greeted the nurse, who smiled and said, “Come in.”
    Ada heard Emeka laugh and say, “No.”
    Ada found Emeka at the gate, shouting, “Open up!”

Taking each as a chapter, the first is a stranger's, so it should be unknown. The others should be Emeka's or unknown. All three go to Ada, with reasons such as `speech tag "Ada heard Emeka laugh and say"`.

**4. A numbered chapter heading isn't a scene break.**

    [[talking: Ada]] ¶ “Goodbye.” ¶ 2. The Market ¶ “Fresh fish!”

The last speech should be unknown, as it is after `Chapter 2. The Market`, by rule 3 in NOTES.md. It goes to Ada, as `the only one talking`. So it does after `II. The Market`, `Two: The Market` and `- 2 -`. With no label, a `she said` after `2. The Market` goes to the last chapter's woman. NOTES.md only asks for a `#` on a title by itself.

**5. A dropped closing mark gives the end of Ada's paragraph to Emeka.**

    Ada frowned. “Go.” She stood. “Now. ¶ “No,” said Emeka.

NOTES.md says that two paragraphs read as one are unknown if they point to two characters, and they are in `Ada frowned. “Now. ¶ “No,” said Emeka.` Here `“Now.` goes to Emeka. The other way round, Ada gets both paragraphs of `Ada said, “Go now. ¶ “No,” he said.`

**6. Ada alone gets a line that two people say, when the tag comes first.** `Both Emeka and Ada said, “Amen.”` and `Her mother and Ada said, “Amen.”` should be unknown, as `Emeka and Ada said, “Amen.”` is. Both go to Ada, as `speech tag "Ada said"`.

**7. In the present tense, Ada keeps a line after Emeka has stepped in.** In `“Go,” says Ada. At the door Emeka shakes his head. “No.”`, the second speech should be unknown, as NOTES.md says of the same sentence with *shook*. It goes to Ada, as `same paragraph`. No page says that a novel has to be in the past tense.

**8. An apostrophe that curls the wrong way gives Ada her mother's line.** `“Go,” said Ada‘s mother.` should be unknown, as it is with `Ada’s`. It goes to Ada, as `speech tag "said Ada"`.

### Stated limits, for the owner to decide
README.md or NOTES.md gives each of these. I tried them, and each puts a line in the wrong voice without listing it.
- **One talker gets other people's lines.** After `[[talking: Ada]]`, she gets the reply in `“Emeka, come!” ¶ “Coming.”`, and `“Who is this?” Emeka cut in after a silence.` The second is the open question about silences. In a sermon she also gets `The congregation rose. “Amen!”`
- **Strangers are missed.** Ada gets the second speech of `“Go,” said Ada. The mechanic shook his head. “No.”`, and the same with `The children laughed.` She gets `Ada turned to her mother, who shook her head. “No.”` too.
- **Ada gets lines that are said to her.** When it's her turn, she gets `“Aunty Ada, come here.”`, `“Good night Ada.”` and `“Ada come here.”` The first needs `Aunty Ada` in the cast list, and such titles will be common in these novels.
- **A title by itself isn't a heading,** so `[[talking: Ada]]` runs on past `The Market` into the next chapter.
- **A silence in other words swaps the count.** In a conversation, the lines after `“Did they beat you?” she asked. He never answered.` go to the wrong people. Both speeches of `“Two.” Ada said nothing. “Well?”` can go to Ada.
- **A third person's answer goes to one of the two.** In a conversation, Emeka gets `“Coming,” he said.` after Tunde is called and a paragraph of narration follows.
- **The narrator reads some speech:** `“Come here” was all Ada said.`, `Ada said to the tall man “come here.”`, `Ada said ‘25 naira’ and left.` and all dialogue that's set with dashes.
- **Ada gets what isn't hers alone, or isn't speech:** `“Amen,” said Ada and her mother together.`, `“Go!” Ada answered with silence.` and `Ada thought “Emma” dull.`

## 2027-01-09, a second review, of 42e3b89
The code hasn't changed since the review above, so its eight bugs still stand, and aren't repeated here. I read the code and ran about 350 more passages through the built program: the sentence after a speech, two tags in one sentence, abbreviations, possessives, a first-person narrator, emphasis, accented names, invisible characters, joined files and text copied from a page. I also tried wrong arguments and closed streams.

These found nothing:
- 20,000 random scenes with no label or silence got the same script as they did before the last ticket, at 2afe40f.
- In 20,000 more, with one talker, two or none, no confirming label changed a voice. Nor did CRLF, no-break spaces, straight or angle marks, or a paragraph to a line. Wrapping did in about 2% of these very short scenes, and in only two with `--paragraphs wrapped`.
- 36 repetitive inputs of 0.1 to 1.3 million characters each took under a second, and a cast of 1,250 who share a title took two.

### Bugs, worst first
The cast is `Ada (she)`, `Emeka (he)` and `Tunde (he)`, and they're numbered on from the list above. Each wrong voice comes with exit code 0, and isn't listed on standard error.

**9. Ada gets a line that's said to her, when the next sentence says what she did about it.**

    The nurse asked, “What is your name?” Ada told her.
    Emeka came in. “I am tired.” Ada offered him a chair.

Taking each as a chapter, the first should be unknown, as NOTES.md says of any stranger's tag. The second should be Emeka's, as it is with `gave him a chair`. They go to Ada, as `speech tag "Ada told"` and `speech tag "Ada offered"`. So do these:
- `He asked, “What is your name?” Ada told him.`
- `Emeka stood up. “I am leaving.” Ada called her mother.`
- The second speech of `“Go,” said Emeka. “Now.” Ada continued her work.`
- `[[talking: Emeka]] ¶ “Ada, I am tired.” Ada offered him a chair.` This one goes against rules 5 and 10 in NOTES.md.

After `[[talking: Ada, Emeka]]`, the lines that are counted from such a speech are swapped as well.

**10. Emeka's tag is passed over when it shares a sentence with Ada's.**

    “Go,” Ada said, to which Emeka replied, “No.”

The second speech should be Emeka's, as it is with `and Emeka replied`, or at least unknown. It goes to Ada, as `same paragraph`, in a conversation too. So it does with `and this time Emeka replied`, `and from the kitchen Emeka shouted`, and `and the mechanic replied`, though README.md says that a stranger is noticed in a tag.

**11. After a sentence that ends in a capital letter, Ada gets Emeka's line.**

    Ada had just come back from the U.S. Emeka smiled and said, “Welcome.”

It should be Emeka's, as it is with `America.` It goes to Ada, as `speech tag "Ada had just … and said"`. She also gets `Ada switched off the T.V. Emeka frowned. “Why?”` and `Ada pointed to Block B. Emeka shook his head. “No.”`

**12. In text that's copied from a page, a line that's cut off goes to whoever interrupts it.** This has no blank lines or indents:

```
“Come inside and eat something before the rain begins
again,” said Ada.
“I will not eat anything that was cooked in that man’s
house,” said Emeka.
“But I only meant—”
Emeka interrupted her. “Enough.”
```

Line 5 is a paragraph by itself, and should be Ada's by turns, as it is with `…` for the dash. It goes to Emeka, as `speech tag "Emeka interrupted"`, even with `--paragraphs wrapped`.

**13. Turn-taking gives Ada a line that the narrator says is Tunde's.**

    “Go,” said Ada. ¶ “No,” said Emeka. ¶ “Stop!” Tunde’s cry rang out.

It should be Tunde's, as it is with `Tunde’s voice`, or unknown, since NOTES.md says that turn-taking stops while a third person is named. It goes to Ada, as `taking turns`. So it does with `Tunde’s shout made them turn.`

**14. More scene breaks are missed.**

    “Go,” said Ada. ¶ “No,” said Emeka. ¶ ~ Chapter Two ~ ¶ “Fish!” she said.

The last speech should be unknown, by rule 3 in NOTES.md. It goes to Ada, as `the only "she" nearby`, and a `[[talking: Ada]]` runs on too. So it does after these:
- A plain `Chapter Two` with a byte-order mark before it, which is what `cat one.txt two.txt | who-says cast.txt` gives when the files have one. Nothing shows in an editor.
- `✴️ ✴️ ✴️` in its emoji form, with U+FE0F after each star. Without that it's a break.
- `Chapter 2: “Go,” She Said`, though NOTES.md allows any title.

**15. A character gets the line of somebody whose name only begins like theirs.** `“Sit,” said Ada’s head teacher.` should be unknown, as it is with `class teacher`. It goes to Ada, as `speech tag "said Ada’s head"`, even if the cast list has `Mr. Bello (he): Ada’s head teacher`. With `Emeka (he): Chief`, he gets `“Go,” said Chief (Alhaji) Bello.`, though `Chief (Dr.) Bello` is unknown.

**16. Emphasis hides a tag.** In `“Go,” said Ada. “*No,*” Emeka sighed.`, the second speech should be Emeka's, as it is without the stars. It goes to Ada, as `same paragraph`. So it does with `“_No,_”`.

**17. The narrator reads a speech that has lost its opening mark, if the comma is outside.** In `“Go”, said Ada. ¶ Never again”, said Emeka.`, the second speech should be unknown, as NOTES.md says, and as `Never again,”` is. It's narration.

### Stated limits, for the owner to decide
Each follows from README.md or NOTES.md, and puts a line in the wrong voice without listing it.
- **Emeka answers for a stranger.** After he and Ada have spoken in turn, he gets the reply in `“How much?” Ada asked the driver. ¶ “Ten.”` and in `Ada turned to the nurse. “Is he well?” ¶ “He will live.”`
- **An action wins though it says whose the words are.** Ada gets `Ada got a text from Emeka: “I am late.”`, `Ada remembered Emeka’s words: “Never borrow.”` and `Ada was interrupted by Emeka. “Enough.”`
- **A description in the cast list fits anybody.** With `Tunde (he): the driver`, as in the sample, he gets `“Move!” shouted the driver of the other car.`
- **A closing mark of the wrong kind, or none, hides a tag.** Emeka gets all of the first paragraph of `“Go,’ said Ada. ¶ “No,” said Emeka.`, with its `said Ada`.
- **A line of capitals that ends like a sentence isn't a heading,** so clues and `[[talking: …]]` run on past `LAGOS, 1967.` and `TWO YEARS LATER…`
