# Notes

## Rules that must always hold
1. Every word of the chapter is in the script once, in order.
2. A speech that the editor has labeled goes to that voice, whatever the clues say, from its opening mark to its end and with the paragraphs that continue it, and never past a scene break.
3. Nobody is given a line because of anything beyond a scene break or a chapter heading, before it or after it.
4. A speech without enough evidence is labeled unknown, and every choice has its reason.
5. Nobody is guessed to be the speaker of a line that addresses them.
6. An editor's label is never silently ignored.
7. A label that only confirms the character whom a speech already had changes no other speech's voice, except that a label partway through a continued speech begins a new one.
8. A counted line goes to one of the two who are talking, and agrees with the nearest settled turn on each side of it in its run.
9. No turn is counted across a silence between two turns, forward or backward, in a conversation or outside one.
10. Where only one person is talking, anybody else gets a speech only from a label or a tag that names them, on it or carried to it.
11. An earlier action or speaker never outranks a speech's own tag that names somebody.

## Other rules
README.md's limits say where the text can hide a clue or a break from these rules.

### Scene breaks and paragraphs
- A line of ornament, such as `---` or `oOo`, is a scene break. So is a heading, which is one of the following, and can be in emphasis or between ornaments (any symbols but quotation marks and a sentence's punctuation).
  - A line that begins with `# `, a number by itself (`3`, `IV.`, `Two`), or a line of capitals that doesn't end like a sentence.
  - A line like `Chapter Two`. A title needs no punctuation before it, but can't have a tagged speech in it or read as more of a sentence, as `Chapter 2 was long.` does.
  - A paragraph of one line with a number, then `.` or `:`, then a title or a quotation. It can't have a tagged speech, end in a full stop other than an ellipsis, or begin like `10.30`. Where nothing marks the next line as a new paragraph, it has to stop short or have a title's capitals.
- Indents mark the paragraphs of wrapped text if its lines move in and out from the margin more often than a blank line has an unindented paragraph after it. An indented line then begins one if the line above ends a sentence or a speech, and a heading needs no indent if the line above stops short. The margin is the least indent of the lines that begin in lower case, or else of all the lines.
- The script keeps quotation marks and emphasis, turns each run of whitespace into one space, and wraps at 80 columns.

### Quotations
- A quotation inside a speech or a song is part of it. Two quotations with no narration between them are two turns, even in one paragraph.
- A quoted word or title in the narrator's sentence is narration, unless it's labeled or is written just as a speech would be: straight after a verb of speaking, at the end of a sentence after a colon, or after a comma with the punctuation inside its marks. Where it could be either, as in `Ada lent him her favourite, “Emma”.`, it's unknown.
- A quotation that begins a sentence is read as if it had its comma when a person and a known verb follow at once, in either order: `“Come here” hissed Ada.` With another verb that ends in *ed*, it's unknown. It begins a sentence if it begins its paragraph, or follows a full stop, `?`, `!`, `…`, a colon or another speech.
- A speech that's seen to lack a mark is unknown, even with a tag. A missing closing mark can't be seen if the next paragraph opens a speech, so the two are read as one. That's unknown if its last tag names one character, and the tag or action just before its first mark names another.
- A mark with no space before it opens a speech after a verb of speaking and a comma. After other punctuation, the speech has to begin with an ellipsis or a capital, or with a letter after a curly opening mark. A mark straight after a word never opens one.
- In single marks, a `’` after a word that ends in *s* or *in* is an apostrophe if the sentence goes on with no tag. After any other word it closes the quotation, unless a better mark follows, and so it does in these places:
  - Before punctuation, *was* or *meant*, or after a word such as *yes*.
  - After a phrase in mid-sentence, as in `called them ‘big boys’ and left`. A speech with no punctuation before it counts as one, unless it has a capital and follows a tag or a label other than `[[narrator]]`.
  - After a quotation with two of the three signs of a title. It follows a comma, a dash or a semicolon in a sentence with no tag. It has a title's capitals, or begins in lower case. The next word is one such as *and*, *by* or *lay*.
  - In a quotation that's labeled `[[narrator]]`, where the first such mark closes it.
- An apostrophe that alone carries an unlabeled speech into the next paragraph is listed, even if the speech is unknown or that paragraph has a label.
- A single mark before a word such as `'em`, `'90s` or `'99` is an apostrophe, unless it follows punctuation or begins its paragraph and a later mark there closes it, or it opens or continues a labeled speech. `‘25,000` and `‘10.30` have more than two digits, so they open a quotation.
- A song is a labeled speech that's left open, where the next mark of its kind is a closing one, with no scene break or speaker's label on the way. All of it is one turn, and it runs on past `boys’`, `thro’` or `'Twas` in its middle lines. Its label can be any voice, and can be on an earlier paragraph of the same speech.

### Names and pronouns
- Only listed names count. "Okafor" isn't taken from "Ada Okafor", and "Mrs. Obi", "Mama Obi" and "Moses’ mother" aren't Obi or Moses. Two names of one character can be joined, as in "Chief Obi". "Ada’s voice" and "Ada’s head" stand for Ada. A name with `;`, `/` or `|` in it is refused.
- A name's capitals and accents have to be in the text: "patience" isn't Patience, and "Ade" isn't Adé. A label can be in any case.
- A stranger is noticed in a tag, or where a clause begins with a name or a common word for a person. An unlisted name that begins a sentence needs a verb that ends in *ed* or is in src/english.stet, so `Night came.` passes for one.
- As the subject of a tag or an action, *she* or *he* never means the first-person narrator, or somebody who is named in the same sentence, as in `she said to Ada`. A character with no listed pronoun can be either. Outside a conversation, such a character, or a narrator who shares the pronoun, keeps it from picking anybody else.
- A later *she* or *her hands* in an action or a tag is its subject again, if it fits the subject and nobody else whom the sentence names.
- A name addresses someone when punctuation sets it apart, or it follows a word such as *please*, *listen* or *you*. `“It’s me, Ada.”` doesn't address her.

### Tags and actions
- A tag for a stranger, or with a name that two characters share, gives unknown, and no weaker clue is tried. A character's tag after the speech doesn't outrank it, or a *she* or *he* before the speech that can't be that character. But `Ada asked, “Why?” The nurse told her.` is Ada's.
- A tag is unknown if its sentence ends with a list of people, as in `said Ada and her mother.` `said Ada and Emeka` is unknown whatever follows.
- After a comma, even in emphasis, a name or pronoun with any verb is a tag, and the reason quotes an unfamiliar verb's whole clause. That verb can come first if it's in the past tense (`noted Emeka`), or follow an aside (`Emeka, smiling, cut in`). A *she* or *he* in lower case needs no comma. A verb of hearing is no tag, and a verb of speaking that isn't the subject's, as in `Emeka was told`, gives unknown.
- A tag is unknown if its verb may be somebody else's: when *who* follows another person, or when its subject hears, sees, watches or finds somebody and the verb has a form like *say* or *shouting*. That somebody is a name, a pronoun or a common word for a person, or anything that's heard before a form like *say*. So `Ada found her keys, shouting,` is hers.
- A second speech in a tag's sentence doesn't share that tag if somebody else has a verb of speaking before it. In `“Go,” Ada said, to which Emeka replied, “No.”` it's unknown.
- A new sentence after a speech is its tag if it begins with a person, has a verb of speaking in its first five words, and past any adverb and listener has only punctuation or a word such as *with* or *to*. A listener needn't be in the cast list, but `Ada’s hand` isn't one.
- With other words there, that sentence is a *possible tag*, and counts as an action. If the paragraph has an earlier action or speech, no guess goes to anybody who can't be its subject. The speech is unknown if the last sentence before it in which anybody acts is somebody else's, or else the paragraph's speaker is.
- A speech's action is one sentence: the one before it in its paragraph, or else the one after.
- Somebody who acts partway through a clause, as in `At the door Emeka shook his head`, isn't given the next speech for that. It's unknown, or counted in a conversation, unless it has a tag or he was already the paragraph's speaker.

### Silences
- A silence is narration with *silent*, *silence*, *said nothing*, *says nothing*, *kept quiet* or *keeps quiet*, or with *no*, *not* or a word ending in *n't* straight before *answer*, *reply*, *respond*, *response*, *say* or *speak*. It goes by whole words in any case, so a character called Silence is one and *silent-footed* isn't. Emphasis or a line's end can come between its two words, but punctuation can't.
- A silence is no tag, though a tag can have one elsewhere in its sentence, as `Ada said after a silence` does. A sentence with one is nobody's action. Whoever is silent still counts as being there, and as doing something between two speeches, but `Silence followed.` and `No reply.` bring in nobody.
- A silence anywhere between one turn's last speech and the next turn's first stops the count, turn-taking, and the guess that whoever was called answers. One inside a turn stops nothing.
- Where one person is talking, a sentence with a silence is passed over in choosing the action. But somebody else's is their action if its only silence is *silent* or *silence*, so `Tunde broke the silence. “Amen.”` is unknown.

### Labels
- `[[` always begins a label, so a chapter can't use it for anything else. Single brackets are ordinary text.
- A label only reaches back to earlier quotations in a conversation. It doesn't override a later quotation's own tag, except in a paragraph that continues its speech.
- Whoever is in the narration beside a labeled speech counts as being there, except the subject of a tag that the label overrules. So `The nurse said, [[Ada]] “Go.”` brings in no third person, and `The nurse smiled. [[Ada]] “Go.”` does.
- `[[talking: …]]` stops the run if it doesn't name one character or two different ones, shares its line, stands inside a paragraph, continued speech or song, or is `anyone` with nothing to end. It also does if its conversation has no speech, and a quotation that's labeled `[[narrator]]` is none. It can follow an open speech if the next paragraph has a label of its own.
- Paragraphs and scene breaks are found as if that label's line weren't there, with the wider of the gaps above and below it. If that gap is a scene break, the break is on that side of the label, or above it if they're equal. A tag that ends in a colon reaches past the label.

### Outside a conversation
- Turns are never worked out backward. A paragraph of narration or an unknown speech ends turn-taking until two people have spoken in turn again, and such a paragraph ends the guess that whoever was called answers. With turn-taking ended, an action can give the last speaker another turn.
- Turn-taking stops while a third person has spoken in the last four turns, or is addressed or named in the narration of the last two or the present one. Nobody is guessed to answer a call if a third character has been named since the caller's turn began.
- "Nearby" means in the last four turns or the present one. A paragraph of narration counts as a turn, and a silence doesn't. A speech that calls somebody can go to the only other person nearby.

### In a conversation
- A paragraph's speaker is carried forward, and then backward. It isn't carried back to a speech that has somebody else's action or pronoun, that addresses the speaker or that a possible tag leaves unknown, or past a reply's tag that names the speaker, as in `“Go!” Emeka replied, “Never.”` A stranger's tag is carried back too, as unknown.
- The speech that has the clue shows the turn's reason, and the turn's others say `same paragraph`. A counted turn, or the only talker's, shows it on its first speech.
- The action is the sentence after the speech if nobody acts in the one before. It's somebody else's if anybody who isn't talking does anything in it, and a name after *and* or a comma is taken for somebody who acts.
- A name that may not be an address, as in `“Ada.”` or `“my sister, Ada”`, settles nothing, but the line is unknown if it would go to Ada. The speech with her name in it says `the clues point to Ada, whom it addresses`.
- With two talking, a turn's clues count whoever spoke last, and its reason is the action, or else the pronoun, or else the address. It's unknown if they point to both people, the action is anybody else's, the pronoun fits neither, or the turn just before addresses, or may address, a third person.
- A turn is also unknown if the count gives it to one of the two, and only the other does something between its speeches. The count goes on past it, and past a line that may address the one whose turn it is.
- With one talking, nothing is counted, so nothing between her turns interrupts her. Her own action, or a *she* that can mean her, makes her the paragraph's speaker from there on. Until then, a clue against her makes the whole turn unknown, as in `“Go.” It rained. “Now,” he said.`
