# who-says

Turns a chapter of a novel into a script for an audiobook cast. It separates speech from narration, gives each speech to a character, and says why. Where the evidence is too thin it says UNKNOWN, for an editor to settle.

    stet build -o tmp/who-says
    tmp/who-says sample/cast.txt sample/chapter.txt

That prints [sample/script.txt](sample/script.txt), which has passages like this. Only the chapter's own words are indented.

    ADA  (line 24: speech tag "Ada asked")
        ‘Tunde, is there diesel?’
    NARRATOR
        Ada asked.

    TUNDE  (line 26: addressed by name in the turn on line 24)
        ‘E don finish since morning, ma.’

    ADA  (line 28: taking turns, after lines 24 and 26)
        ‘Then we shall eat in the dark.’

The chapter is UTF-8 text in English, with single, double or «angle» quotation marks. With no chapter file, it's read from standard input. Whether each line is a paragraph is guessed, and `--paragraphs lines` or `--paragraphs wrapped` settles it.

The lines that are unknown are listed on standard error, and then any whose apostrophe needs checking. The exit code is 0 when a script is written, 1 for a mistake in the cast list or the chapter, 2 for a wrong option or a file that can't be read, and 3 if the script couldn't all be written.

## The cast list
Write a line for each character: the name for the script, `(she)` or `(he)` if you like, and then everything else that the book calls them. A first-person narrator is listed as `I`. Put commas between names, since one with `;`, `/` or `|` in it is refused.

    # Lines like this are ignored.
    Chief Okafor (he): Papa, Chief, the old man
    Mama Nkechi (she): the trader
    Kambili (she): I

## Corrections
Put a label in the chapter, just before the opening quotation mark, and run it again.

    echo '[[Papa]] "Sit down," said Ada.' | tmp/who-says sample/cast.txt

A label takes any of a character's names, `[[narrator]]` for a quotation that isn't speech, or `[[unknown]]`. It covers the paragraphs that continue the speech, and later turns follow on from it, so one label often settles a whole exchange. A label that only confirms a speaker changes no other speech, except that one partway through a continued speech begins a new one. Labels aren't printed. One that's misplaced, or doesn't name exactly one voice, stops the run.

A song with a paragraph to a line, and marks only at its two ends, needs a label. When a labeled speech is left open, and the next quotation mark of its kind is a closing one, everything up to that mark is that speech, and one turn. With no label, or a scene break or another label on the way, the narrator reads the middle lines.

## When two people are talking
Say so once, on a line of its own between paragraphs.

    [[talking: Ada, Emeka]]

    “Where were you?”

    “At the shop.”

    “It closes at six,” said Ada.

The conversation lasts until a scene break, the next such label, or `[[talking: anyone]]`. The run stops if the label doesn't name one character or two different ones, shares its line, stands inside a paragraph, continued speech or song, has no speech in its conversation, or is `anyone` with nothing to end. Leave no more blank lines on either side of it than the chapter leaves between paragraphs, since a wider gap is a scene break. Put it below such a gap, and not in the middle.

Labels, tags that name somebody and continued speeches work as they do elsewhere, even for a third person. A paragraph keeps its speaker backward as well as forward. Otherwise these settle a turn, whoever spoke last:
1. An action beside it by one of the two.
2. *She* or *he*, when it can mean just one of them.
3. A name that addresses one of them, which makes it the other's.

It's unknown if these point to both people, the action is anybody else's, the pronoun fits neither, or the turn just before addresses a third person.

The two alternate, so every other turn is counted from the nearest settled turns before and after it. A paragraph of narration, a silence between two turns, anybody else's turn or an unknown one stops the count. Where the two counts disagree, somebody spoke twice, and the turns between are unknown. With a settled turn on just one side that can't be seen, so check the lines that say `counted from`.

A silence is narration with any of these, as whole words in any case:
- *silent* or *silence*
- *said nothing*, *says nothing*, *kept quiet* or *keeps quiet*
- *no*, *not* or a word ending in *n't*, straight before *answer*, *reply*, *respond*, *response*, *say* or *speak*

It stops the count from anywhere between one turn's last speech and the next turn's first, even in a tag. One inside a turn doesn't, as in `“Well?” said Emeka. Silence. “Answer me.”`

## When one person is talking
For one side of a phone call, a sermon or a prayer, name just one character. The label stands, ends and is refused just where one with two names is, and either kind ends the other.

    [[talking: Ada]]

    “Hello? Yes, speaking.”

    The line crackled.

    “Which hospital?”

Labels, tags that name somebody, continued speeches, doubtful quotations and a paragraph's speaker work as in a conversation, even for another person. Otherwise a turn is unknown if the action beside it is somebody else's, its *she* or *he* can't mean Ada, or it addresses her. Every other turn is hers, as `the only one talking`. *Silent* and *silence* don't keep a sentence from being somebody else's action here, so `Tunde broke the silence. “Amen.”` is unknown. The other silences do, so `Emeka said nothing. “Hello?”` is hers.

Nothing is counted, so narration, a silence, another person's line or her calling somebody doesn't interrupt her. That also gives her any reply that has no tag or action, unlisted, so label those.

## The clues, strongest first
These are for the rest of the chapter.
1. An editor's label.
2. A tag: *said Ada*, *Ada turned to him and asked*, or after a comma any verb, as in *Ada pointed out*.
3. The speaker of the same paragraph, or of the one that left the quotation open.
4. An action beside the speech: *Ada put down her cup. "No."*
5. Turn-taking, when just two people have been speaking.
6. A name that addresses someone. They probably answer, and aren't the speaker.
7. *She* or *he*, when it fits only one person nearby.

A paragraph of narration or a silence between two turns ends turn-taking, and the guess that whoever was called answers. A sentence with a silence, such as `Ada kept quiet.`, is nobody's action, here or when two people are talking. Clues that disagree give unknown. These are the conventions of fiction, and an author can break them, so read the script before recording.

## Where the text is unclear
**A tag with any verb.** After a speech that ends in a comma, a name or pronoun with any verb is its tag, and the reason quotes an unfamiliar verb's whole clause. That's right for `“No,” Ada cut in.` and wrong for `“No,” Ada flinched.` or `“No,” Ada was informed.` if the line is somebody else's. A silence or a verb of hearing is no tag, so an earlier action or speaker gets `“No,” Emeka broke the silence.`, unlisted. With a verb of speaking that isn't the subject's, as in `Emeka heard her say` or `Emeka was told`, it's unknown. With no comma, `“Late!” Emeka pointed out.` is only an action, so an earlier one outranks it, unlisted.

**The sentence after a speech.** When it begins with a person and a verb of speaking, any adverb and the listener's name or pronoun are passed over. It's a tag if punctuation comes next, or a word such as *with*, *from* or *to*. Otherwise it's only an action, and the speech is unknown if the paragraph's earlier action or speaker is somebody else, as in `Emeka came in. “I am tired.” Ada offered him a chair.` `Emeka said nothing.` is no clue. The words can't always settle this, so there are limits both ways.
- A response can pass for a tag. Ada gets `Emeka came in. “Well?” Ada told him.` and `“Help me.” Ada called him to the table.`, unlisted. It's unknown if somebody else has a tag before the speech.
- With no earlier action or speaker, the sentence counts as any action does. So Ada gets `“I am tired.” Ada offered him a chair.`, unlisted.
- A true tag can be left unknown, as in `Ada opened the door. “Where were you?” Emeka asked his sister.`
- The verb has to be in [src/english.stet](src/english.stet), among the sentence's first five words, and the person has to come first. `Then Emeka asked his sister.` is an ordinary action.

**Somebody else's verb.** A tag is unknown when *who* follows another person, or when its subject hears, sees, watches or finds somebody and the verb has a form like *say* or *shouting*. So `Ada saw Emeka and turned, saying,` is unknown, though it's hers. Ada still gets `Ada left Emeka at the gate, shouting,` with another verb, `Ada found the mechanic there, shouting,` with a rare word for a person, and `Ada greeted the nurse, who cut in,` with an unfamiliar verb after *who*. Those aren't listed.

**A heading with a number.** A paragraph of one line is a scene break if it has a number (`2`, `II` or `Two`), then `.` or `:`, then a title that doesn't end in a full stop. So is any heading between ornaments, such as `- 2 -`. An item in a list is taken for one too, and so is a page number between dashes. A numbered title can be quoted, so `Three. “Go!”` is a heading unless its speech has a label. `2. The Market.` isn't one, and nor is a title that runs to a second line, so clues run on past them, unlisted. A `#` before the heading mends that.

**Indented paragraphs.** Where indents mark the paragraphs of wrapped text, an indented line begins one whenever the line above ends a sentence or a speech. So a letter or a verse with every line indented is divided at each line that ends a sentence. A margin on every line is no indent, so if no line is wrapped back to the margin, use `--paragraphs lines`. Text with very few wrapped lines is taken for a paragraph to a line, and needs `--paragraphs wrapped`.

**A missing space.** `Tunde said,"...and then he left."` is one speech, as any is after a verb of speaking and a comma. After other punctuation, as in `Tunde turned,"and then"`, it has to begin with an ellipsis or a capital, or with a letter after a curly opening mark. Otherwise it's cut in two and listed. A mark straight after a word never opens a speech.

**A missing comma.** A quotation that begins a sentence is read as if it had its comma when a person and a known verb follow at once, in either order: `“Come here” hissed Ada.` The verbs, and the words for people such as *the driver*, are those in [src/english.stet](src/english.stet). With another verb that ends in *ed*, as in `“Come here” bleated Ada.`, it's unknown. With other words, as in `“Come here” was all Ada said.`, it can be taken for a quoted phrase, which is narration and isn't listed. So can a speech with no comma before it that's far from its verb: `Ada said to the tall man “come here.”` A comma or a label mends these. The rule also makes speech of `“Home” she returned to every year.`, which needs `[[narrator]]`.

**Somebody who isn't in the cast list.** A stranger is noticed in a tag, or where a clause begins with a name or a common word for a person: *Bola frowned*, *Bola cut in*, *the nurse sat*. A name that begins a sentence needs a verb that ends in *ed* or is in src/english.stet, so a thing can pass for one, as in `Night came.`, and make a line unknown. Others can be missed, as in `The mechanic shook his head.`, `said Emeka to Bola` or `“Bola, come.”`, and then their line can go to a character without being listed. So list everybody who speaks.

**A line that several people say** is unknown when its tag's sentence ends with a list of them: `said Ada and her mother.` or `said Ada, Tunde and Emeka.` If the sentence goes on it's Ada's, unlisted, which is right for `said Ada and her mother sat.` and wrong for `said Ada and her mother together.` A rare description, such as `and the tall mechanic`, is missed too. `said Ada and Emeka` is unknown whatever follows.

**An action in a conversation.** A name after *and* or a comma is taken for somebody who acts, so `Ada thought of Tunde and Ngozi. “Go.”` is unknown.

**A silence in other words,** such as `He never answered.`, `He held his tongue.` or `She waited in vain.`, isn't noticed. The count runs on through it, or it's taken for an action, so a line can go to the wrong person, unlisted. A label on the next speech mends it. A sentence with a silence can still be a tag, which is right for `“Go!” Ada said after a silence.` and wrong for `“Go!” Ada answered with silence.` or `Ada said nothing: “Go!”` If Ada is the only one talking, `Emeka was silent. “Hello?”` is unknown, though it's hers, and she gets `Tunde did not answer at once. “Amen.”`, unlisted.

**A silence between two speeches with no tag.** In a conversation, `“Two.” Ada said nothing. “Well?”` is one turn, since both speeches could be Ada's, so the count goes on past it. If it comes to Emeka they're unknown and listed. If it comes to Ada they're both hers, unlisted. Labels on the two speeches mend it.

**A third person who is called.** After `“Tunde, come!”` and a paragraph of narration, the editor's word that only two are talking stands. So `“Coming,” he said.` goes to the only *he* of the two, unlisted.

**A reply in wrapped text.** Where blank lines part the paragraphs, a reply that's typed straight under a tagged line is in the same paragraph, so it goes to the same speaker, unlisted, unless it's indented. A blank line or a label mends it.

**A title or a short speech.** A title is taken for a speech if it's written just as one would be: straight after a verb of speaking (`Ada thought “Emma” dull.`), at the end of a sentence after a colon, or after a comma with the punctuation inside its marks (`Ada had one book, “Emma.”`). It then needs `[[narrator]]`.

**An apostrophe or a closing mark.** In a speech in single marks, a `’` after a word that ends in *s* or *in* is an apostrophe if the sentence goes on with no tag: `‘Take it to the boys’ quarters.` The speech then runs on, and is unknown unless it closes later or the next paragraph continues it. The text can't always settle this, so there are limits both ways, and double marks around that quotation mend either.
- The mark closes before punctuation (`‘It is the boys’.`), before *was* or *meant*, and after any other word (`o’`) or one such as *yes* that never has an apostrophe. It also closes a phrase in mid-sentence, as in `called them ‘big boys’ and left`. A speech with no punctuation before it looks like such a phrase, unless it has a capital and follows a tag or a label other than `[[narrator]]`. The narrator reads what's left, and that isn't listed.
- It closes a title or a phrase that shows two of these three signs, as `She had two books, ‘Great Expectations’ and a Bible.` does. It stands after a comma, a dash or a semicolon in a sentence with no tag. It has a title's capitals, or begins in lower case. The next word is one such as *and*, *by* or *lay*, which seldom follows a possessive. A speech that shows two is cut short in the same way, if no later mark in its paragraph closes it.
- `Ada said, ‘Sit, boys’ and left.` and `‘Big boys’ never paid.` show only one sign, so they run on, though they shouldn't. They're listed as unknown, unless they have a label or the next paragraph opens with a single mark, which is taken to continue them.
- When such an apostrophe is all that carries a speech with no label into the next paragraph, standard error has `who-says: check the apostrophe on line 1`. If it's narration, label it `[[narrator]]`. The first such `’` then closes it, unless a later mark in its paragraph does.

**An apostrophe or an opening mark.** A single mark before a word such as `'em`, `'am`, `'90s` or `'99` is an apostrophe, unless it follows punctuation or begins its paragraph, and a later mark in that paragraph closes it. So `Ada said ‘25 naira’ and left.` is narration, and so is a paragraph that begins `‘25 naira` and is left open. They aren't listed, and a label mends them, even one on the speech that such a paragraph continues.

**An apostrophe in a song.** A song in single marks runs on past `boys’`, `thro’` or `'Twas` in its middle lines. Its first line is read as any speech is, so `rollin’` at the end of that one closes it. A last line that begins `'Tis` or `‘Tis` is taken for a speech of its own, as one with `’Tis` isn't. Double marks mend both.

## How it's checked
The proofs hold for every chapter that gets a script. They show that no word is lost, and that the rules are kept for the paragraphs, quotations and clues that were found. Finding those in the prose is only tested, so the proofs don't show that a line has the right speaker. A missed tag counts as no tag, and a missed heading as no scene break. [REVIEWS.md](REVIEWS.md) has examples.

Below, a speech's *action* is just one sentence: the one before it in its paragraph, or else the one after. Choosing it is only tested, and somebody who acts in the other sentence can be passed over.

**Proved of the words**
- The pieces that the chapter is cut into, labels included, hold all of its text once and in order. Decoding the file changes only whitespace and a byte-order mark.
- The indented lines that are printed have exactly the words of those pieces, in order, without the labels. A label's piece is only `[[…]]` and whitespace.

**Proved of labels**
- No label is passed over: every `[[` begins one. Unless it says who is talking, a speech always follows it, and that speech goes to the label's voice. So do the paragraphs that were found to continue it, such as a song's lines.

**Proved of clear clues,** for a speech with no label and both its marks
- Once its tag is found, it goes to the character whom the tag names, whoever acted or spoke before. It's unknown if the tag's subject was found to be neither one character nor *she* or *he*.
- The plainest tags are always found, given the narration's words and names: *said Ada* or *Ada said*, or the same with *asked* or *replied*, after a one-paragraph speech that ends in a comma and has no narration leading into it. That leaves out *Ada said nothing*, *said Ada and …*, and *said Ada, …* where the rest of the sentence is found to be a list of people.
- Outside a conversation, a paragraph's first speech follows the next two clues if it has no tag and isn't quoted in mid-sentence. That leaves out a character whom it addresses, and a speech that the sentence after it puts in doubt.
  - It goes to the character whose action it has, unless they spoke last or a stranger is in the narration beside it.
  - With no narration before it and nobody's action after it, it goes to the character whose turn it is.

**Proved of every choice**
- An unknown speech has a reason for being unknown. Outside a conversation, a character only gets a speech by one of the seven clues, and every speech or paragraph that a clue looks back at is in the same scene.
  - A tag or an action has to name that character. A speech that carries on from an earlier one has that one's voice.
  - Turn-taking gives the voice of the last turn but one. No third person is known to have spoken in the last four turns, though an unknown line there could be theirs. None is named in the last two turns or the present one. No silence was found between those three turns.
  - Whoever answers was called by somebody else in the last turn, and no third character has been named since that turn began. No silence was found between that turn and the answer.
  - When the clue is that a speech calls someone, it goes to the only other person nearby, which means in the last four turns or the present one.
  - When the clue is *she* or *he*, the character is nearby and is listed with that pronoun, and everyone else there is listed with the other.
- Unless a label or a tag names them, a speech never goes to someone whom it was found to address. Nor does one with *she* or *he* as the subject of its tag go to the first-person narrator, or to someone who is listed with the other pronoun.
- Where the sentence after a speech was found to be a possible tag, and the paragraph has an earlier action or speech, no clue but a label or a tag gives the speech to somebody who can't be that sentence's subject. If the earlier action was found to be somebody else's, no other clue gives it to anybody. That it's unknown when the earlier speaker is somebody else is only tested.

**Proved of conversations,** with two people talking or one
- A speech is in a conversation just when the last `[[talking: …]]` above it in its scene names somebody.
- Unless it has a label or a tag that names somebody, or carries on another speech, it goes to somebody who is talking or is unknown.
  - With two, the clue that's given as its reason fits: the action is that person's, the pronoun can't mean the other, or the address is to the other. That a stranger's action makes it unknown is only tested.
  - With one, the talker only gets it if nobody else was found to do anything in its action. If its tag or action has *she* or *he* as its subject, the cast list has to allow that pronoun for the talker.
- Anybody else gets a speech only from a label or a tag that names them, on it, on another speech of its turn, or on the speech that it continues.
- A speech that its paragraph carries forward or backward has the voice of the speech that it's carried from. If that's a character's, nobody else was found to act between them.
- No scene break, paragraph of narration or `[[talking: …]]` lies between a speech and one that it's counted or carried from.
- Given the turns and runs that were found, a counted turn goes to one of the two, and agrees with the nearest settled turn on each side of it in its run. A run is the turns from one thing that stops the count to the next.
- No line is counted across a silence that was found, unless the speeches on each side of it were taken for one turn in one paragraph.

**Checked on every call**
- That no `[[` is left in a piece to be printed. The proof about labels rests on this, and the run stops with the line's number.
- That a heading is one unindented line, so that it can't pass for the chapter's words.

**Only tested,** by examples and on generated chapters
- Finding words, names, paragraphs and which of them are only narration, quotations and their ends, continued paragraphs, songs, scene breaks, other tags and whose verb they have, possible tags and the action before them, lists of speakers, actions, addresses and silences, and that those clues are read from the speech's own scene.
- That a quoted title stays narration, in any marks and within the limits above.
- Looking up a label's name, refusing bad labels, and accepting a chapter that has none.
- That the pronoun of *she said to Ada* isn't taken for Ada, and whether a later one stands for its sentence's subject.
- That a paragraph keeps its speaker until somebody else acts in it, and that clues 6 and 7 are followed when they fit.
- That `[[talking: …]]` moves no paragraph or scene break. Dividing a conversation into turns and runs, and that its clues and counts are followed when they fit and give unknown when they clash. That the only one talking gets every turn that has nothing against her. Conversations with one speech to a paragraph are compared with a slow model.
- That no piece begins in the middle of a word, that each is printed under its own voice and line, that its reason is worded rightly, and that every unknown line and doubtful apostrophe is listed.
- That a tag counts the same without its comma, and that a speech with a possessive is read the same in single marks as in double ones.
- That a sentence with a silence is nobody's action, and is read as `Ada said nothing.` is, apart from somebody else's *silent* or *silence* where one person is talking.
- That a label which confirms a speaker changes no other speech.
- That no input makes it crash. A 4 MB novel takes under a second.
