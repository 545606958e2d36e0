# who-says

who-says turns a chapter of an English novel into a script for an audiobook cast. It separates speech from narration, gives each speech to a character, and says why. Where the evidence is too thin it says UNKNOWN, and an editor settles the line with a label. It can be wrong, so read the script before you record it, and see [what to check](#limits-what-to-check-and-how-to-mend-it).

## From a chapter to a script
Build the program from the top of this project. Then write a cast list and a chapter, and run it on them.

```sh
stet build -o tmp/who-says

cat > tmp/cast.txt <<'END'
Ada (she): Dr. Okafor
Emeka (he): Chief
END

cat > tmp/chapter.txt <<'END'
“Is there diesel?” asked Dr. Okafor.

“None,” said Emeka.

“Then we shall eat in the dark.”

The lamp went out.

“Who has the matches?”
END

tmp/who-says tmp/cast.txt tmp/chapter.txt > tmp/script.txt
```

Nothing says who wants the matches, so the program reports that line.

```text
who-says: the speaker is unknown on line 9
```

Put a label just before the line's opening quotation mark, in any editor or as below, and run the program again.

```sh
sed -i.bak 's/“Who/[[Emeka]] “Who/' tmp/chapter.txt
tmp/who-says tmp/cast.txt tmp/chapter.txt
```

Now every line has a voice. Only the chapter's own words are indented, and the label isn't printed.

```text
ADA  (line 1: speech tag "asked Dr. Okafor")
    “Is there diesel?”
NARRATOR
    asked Dr. Okafor.

EMEKA  (line 3: speech tag "said Emeka")
    “None,”
NARRATOR
    said Emeka.

ADA  (line 5: taking turns, after lines 1 and 3)
    “Then we shall eat in the dark.”

NARRATOR
    The lamp went out.

EMEKA  (line 9: editor's label)
    “Who has the matches?”
```

There's a longer chapter and its script in [sample/](sample).

## Using it
A chapter is UTF-8 text with single, double or «angle» quotation marks. If you name no chapter file, it's read from standard input. The program guesses whether each line is a paragraph, and `--paragraphs lines` or `--paragraphs wrapped` tells it.

Standard error lists the unknown lines, and then any whose apostrophe needs checking. The exit code is 0 when a script is written, 1 for a mistake in the cast list or the chapter, 2 for a wrong option or a file that can't be read, and 3 if the script couldn't all be written.

**The cast list** has a line for each character. Write the name for the script, `(she)` or `(he)` if you like, a colon, and everything else that the book calls them, with commas between. List a first-person narrator as `I`, as in `Kambili (she): I`. A line that begins with `#` is ignored.

**A label** takes any of a character's names, `[[narrator]]` for a quotation that isn't speech, or `[[unknown]]`. It covers the paragraphs that continue its speech, and later turns follow on from it, so one label often settles a whole exchange. A label that's misplaced, or doesn't name exactly one voice, stops the run.

**The clues** are these, strongest first. Clues that disagree give unknown, and none crosses a scene break, such as `* * *`, a heading or a wider gap than usual.
1. An editor's label.
2. A tag, such as *said Ada* or *Ada turned and asked*.
3. The speaker of the same paragraph, or of the one that left the quotation open.
4. An action beside the speech, as in `Ada put down her cup. “No.”`
5. Turn-taking, when just two people have been speaking. A paragraph of narration ends it, and so does a silence such as `He said nothing.`
6. A name that addresses somebody, who probably answers and isn't the speaker.
7. *She* or *he*, when it fits only one person nearby.

**To say who is talking,** put one of these labels on a line of its own between paragraphs. It begins a *conversation*, which lasts until a scene break, the next such label or `[[talking: anyone]]`. Leave no wider gap around it than the chapter leaves between paragraphs. Labels and tags that name somebody still work there, even for another person.
- After `[[talking: Ada, Emeka]]`, an action, a pronoun or an address that points to one of the two settles a turn. The other turns are counted by alternating from the settled ones on each side, and are unknown if the two counts disagree. A paragraph of narration, a silence, and anybody else's turn or an unknown one each stop the count.
- After `[[talking: Ada]]`, which suits a sermon or one side of a phone call, every turn is Ada's unless it has somebody else's action or pronoun, or addresses her.

[NOTES.md](NOTES.md) has the finer rules.

## What is proved and what is only tested
The proofs hold for every chapter that gets a script. They show that no word is lost, and that the rules are kept for the paragraphs, quotations and clues that were found. Finding those in the prose is only tested, so the proofs don't show that a line has the right speaker. A missed tag counts as no tag, and a missed heading as no scene break.

These things are proved:
- The chapter is cut into pieces that hold all of its text, once and in order. The script's indented lines have exactly the words of those pieces, without the labels.
- A labeled speech goes to the label's voice, and so do the paragraphs that were found to continue it.
- A speech with no label and both its marks goes to the character whom its tag names, whoever acted or spoke before. It's unknown if the tag's subject was found to be neither one character nor *she* or *he*.
- An unknown speech has a reason for being unknown. Outside a conversation, a character only gets a speech by one of the seven clues, and every speech or paragraph that the clue looks back at is in the same scene.
- Outside a conversation, turn-taking only gives a speech to whoever had the last turn but one, and only if no third person was found in the last two turns or this one, and no silence between them. An unknown line further back could still be a third person's.
- Unless a label or a tag names them, nobody gets a speech that was found to address them, or whose tag has a *she* or *he* that the cast list doesn't allow them.
- In a conversation, anybody who isn't talking only gets a speech from a label or a tag that names them, on it or carried to it.
- A counted turn goes to one of the two, and agrees with the nearest settled turn on each side that the count was found to reach. No count crosses a scene break or a paragraph of narration, nor a silence that was found, unless the speeches on each side of that silence were taken for one turn in one paragraph.

Two things are checked on every run: that no `[[` is left in the text to be printed, so that no label is passed over, and that a voice's heading can't pass for the chapter's words.

These things are only tested, by examples and on generated chapters:
- Names, paragraphs, scene breaks, quotations, songs, tags, actions, addresses and silences are found, within the limits below, and are read from the speech's own scene.
- The weaker clues are followed whenever they fit, and give unknown when they clash. Conversations are divided into turns rightly, and those with one speech to a paragraph are compared with a slow model.
- A label's name is looked up rightly, bad labels are refused, and a label that confirms a speaker changes no other speech.
- Each piece is printed under its own voice, line and reason, none begins in the middle of a word, and every unknown line is listed.
- No input makes it crash. Timed by hand, a 4 MB novel takes under a second.

`stet prove --list-claims` lists these proofs and some narrower ones, such as that a plain *said Ada* is always found.

## Limits: what to check and how to mend it
The cases below can put a line in the wrong voice **without listing it** on standard error, except where they say that it's unknown. In the examples, Ada, Emeka and Tunde are in the cast list, and ¶ is a paragraph break.

### Check that each new scene says SCENE BREAK
Clues and conversations run on past a break that's missed. To mend that, put `* * *` on a line above it.
- A title by itself, such as `The Market`, is missed. So are `2. The Market.` and `LAGOS, 1967.`, which end like sentences, and a numbered title that runs to a second line.
- Emoji stars and `Chapter 2: “Go,” She Said` are missed. So is a heading after a byte-order mark, which is invisible and gets there when files are joined.
- A list item or a page number between dashes can be taken for a heading. So is `Three. “Go!”`, whose speech then has no voice until you label it.

### Check the quotation marks
Mend the typing, or label the speech.
- A dropped closing mark can give one voice two people's paragraphs, as in `Ada said, “Go now. ¶ “No,” he said.` A closing mark of the wrong kind does the same.
- The narrator reads `Never again”, said Emeka.`, which has lost its opening mark, and all dialogue that's set with dashes. Add the marks.
- The narrator can read a speech that lacks its comma, as in `“Come here” was all Ada said.` or `Ada said to the tall man “come here.”`
- A title or a phrase can be taken for a speech, as in `Ada thought “Emma” dull.` or `Ada had one book, “Emma.”` Label it `[[narrator]]`.
- A song with a paragraph to a line, and marks only at its two ends, needs a label on its first line. Otherwise the narrator reads the middle lines.
- With no space before it, the speech in `Tunde turned,"and then he left."` is cut in two and unknown.

### Check single marks near apostrophes
Double marks around the quotation mend all of these.
- An apostrophe can end a speech early, as in `‘It is the boys’.` or after `o’`, and the narrator reads what's left.
- A closing mark can be taken for an apostrophe, so `‘Big boys’ never paid.` runs on. It's unknown, unless the next paragraph seems to continue it, and then standard error says `check the apostrophe`.
- An opening mark can be taken for the one in `'99` or `'em`, so `Ada said ‘25 naira’ and left.` is narration.
- In a song, `rollin’` at the end of the first line closes it, and a last line that begins `‘Tis` is a speech of its own.

### Check the paragraphs of wrapped text
- Where blank lines part the paragraphs, a reply that's typed straight under a tagged line goes to the same speaker. Put a blank line above it.
- In text that's copied from a page, with no blank lines or indents, a line that's cut off by a dash can go to whoever interrupts it. Indent the line after it.
- Where indents mark the paragraphs, a letter or a verse with every line indented is divided at each line that ends a sentence. Take its indents out.
- A margin on every line is no indent, so use `--paragraphs lines` if each of those lines is a paragraph. Text with very few wrapped lines needs `--paragraphs wrapped`.

### Check the lines that say `speech tag`
Label the speech.
- Ada alone gets `Both Emeka and Ada said, “Amen.”` and `“Amen,” said Ada and her mother together.`
- Ada gets `“Go,” said Ada‘s mother.`, whose apostrophe curls the wrong way, and `“Sit,” said Ada’s head teacher.`
- A description in the cast list fits anybody, so whoever is listed as `the driver` gets `“Move!” shouted the driver of the other car.`
- A response can pass for a tag, as in `“No,” Ada flinched.`, `“Well?” Ada told him.` or `“Go!” Ada answered with silence.`
- Ada can get somebody else's verb, as in `Ada left Emeka at the gate, shouting, “Go!”` or `Ada greeted the nurse, who cut in, “No.”`

### Check the lines that say `same paragraph`, `action beside it` or `taking turns`
Label the speech, and put everybody who speaks in the cast list, with each title that's used for them.
- Somebody who steps in can be missed. That happens in the present tense (`At the door Emeka shakes his head.`), after a sentence that ends like `U.S.`, and in `Tunde’s cry rang out.` After `U.S.`, it can happen to a tag too.
- A stranger can be missed, as in `The mechanic shook his head.` or `“How much?” Ada asked the driver. ¶ “Ten.”`
- A tag can be missed, so that an earlier action or speaker wins. Ada gets the speech in `Ada sat. “Late!” Emeka pointed out.`, which has no comma. She also gets `Ada sat. “Amen,” Tunde broke the silence.`, since a silence is no tag.
- An action wins even when the words are plainly somebody else's, as in `Ada got a text from Emeka: “I am late.”` or `“I am tired.” Ada offered him a chair.`
- An address can be missed, so Ada can get `“Ada come here.”`, or `“Aunty Ada, come here.”` if that title isn't in the cast list.
- A silence in other words, such as `He never answered.`, isn't noticed, so the turns after it can be swapped, in a conversation too.

### Check the conversations
Label the speech, or end the conversation before it.
- A line that says `counted from` has a settled turn on just one side, so it's wrong if somebody spoke twice in a row.
- Ada can get both speeches of `“Two.” Ada said nothing. “Well?”`, since they're taken for one turn.
- If Tunde is called and a paragraph of narration follows, his `“Coming,” he said.` goes to the only *he* of the two.
- The only one talking gets any reply that has no tag or action, and also `Tunde did not answer at once. “Amen.”`

## Working on the program
[src/script.stet](src/script.stet) calls each step in turn and has the main claims, so start reading there. The terms of those claims are in rules.stet, evidence.stet and nearby.stet, apart from the code that they check. The words that the clues depend on are in [src/english.stet](src/english.stet). Each .tests file is named for its subject, and reading.tests and drawing.tests have their helpers.

A change has to pass `stet prove --thorough` and `stet test --thorough --scripts`.
