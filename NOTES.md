# Notes

## Rules that must always hold
1. Every word of the chapter is in the script once, in order.
2. A speech that the editor has labeled goes to that voice, whatever the clues say, from its opening mark to its end and with the paragraphs that continue it, and never past a scene break.
3. Nobody is given a line because of anything beyond a scene break or a chapter heading, before it or after it.
4. A speech without enough evidence is labeled unknown, and every choice has its reason.
5. Nobody is guessed to be the speaker of a line that addresses them.
6. An editor's label is never silently ignored.
7. A label that only confirms the character whom a speech already had changes no other speech's voice, except that a label partway through a continued speech begins a new one.
8. A counted line goes to one of the two who are talking, and agrees with the nearest settled turn on each side of it in its run.
9. No turn is counted across a silence between two turns, forward or backward, in a conversation or outside one.
10. Where only one person is talking, anybody else gets a speech only from a label or a tag that names them, on it or carried to it.
11. An earlier action or speaker never outranks a speech's own tag that names somebody.

## Other rules
- A scene break is a line of ornament (`* * *`, `---`, `oOo`), a heading (`# …`, `Chapter Two` with any title, `3`, `IV.`, `Two`, `2. The Market`, or a line of capitals that doesn't end like a sentence), or a wider gap than the chapter usually leaves between paragraphs. A heading can be in emphasis, or between ornaments, which are any symbols but quotation marks and a sentence's punctuation. A title needs no punctuation before it, unless it reads as more of a sentence, as in `Chapter 2 was long.` or `Book Two Ada had read.` A title by itself, such as `The Market`, needs a `#`.
- A numbered title isn't a heading if it has a tagged speech in it, or if a figure follows the number's mark at once, as in `10.30`. Its title can be a quotation, so `Three. “Go!”` is a heading. An ellipsis isn't a full stop. Where nothing marks the next line as a new paragraph, it has to stop short or have a title's capitals.
- Indents mark the paragraphs of wrapped text if its lines move in and out from the margin more often than a blank line has an unindented paragraph after it. The margin is the least indent of the lines that begin in lower case, or else of all the lines. A heading there needs no indent if the line above it stops short.
- Outside a conversation, a paragraph of narration or a silence between two turns ends turn-taking until two people have spoken in turn again. So does an unknown speech. Turns are never worked out backward there.
- Such a silence also ends the guess that whoever was called answers. With turn-taking ended, an action can give the last speaker another turn, as it can after a paragraph of narration.
- Outside a conversation, turn-taking stops while a third person has spoken in the last four turns, or is addressed or named in the narration of the last two or the present one. "Nearby" means the last four turns, and a paragraph of narration counts as one, but a silence doesn't.
- A tag for somebody who isn't in the cast list, or with a name that two characters share, gives unknown. No weaker clue is tried. A character's tag after the speech doesn't outrank it, or a *she* or *he* before the speech that can't be that character. But `Ada asked, “Why?” The nurse told her.` is Ada's.
- A tag with an unfamiliar verb can have the verb first if it's in the past tense (`noted Emeka`), or an aside before it (`Emeka, smiling, cut in`). A *she* or *he* in lower case needs no comma, as in `“No!” he cut in.` Emphasis doesn't hide the comma.
- A second speech in a tag's sentence doesn't share that tag if somebody else has a verb of speaking before it. In `“Go,” Ada said, to which Emeka replied, “No.”` it's unknown.
- When the sentence after a speech may be a tag but isn't, the paragraph's earlier action is the last sentence before the speech in which anybody acts, and it takes the place of the earlier speaker. A listener's name needn't be in the cast list, but `Ada’s hand` isn't one, and nor is the *her* of `offered Emeka her chair` a word that allows a tag.
- What the subject of a tag hears, sees, watches or finds is somebody if it's a name, a pronoun or a common word for a person, or if it's heard and the verb has a form like *say*. So `Ada found her keys, shouting,` is hers. A verb of speaking counts there in any such form, as in *shout* and *screaming*.
- Only listed names count. "Okafor" isn't taken from "Ada Okafor", and "Mrs. Obi", "Mama Obi" and "Moses’ mother" aren't Obi or Moses. Two names of one character can be joined, as in "Chief Obi".
- A name's capitals and accents have to be in the text: "patience" isn't Patience, and "Ade" isn't Adé. A label can be in any case.
- As the subject of a tag or an action, *she* or *he* never means the first-person narrator, or somebody who is named in the same sentence, as in `she said to Ada`. Outside a conversation, a narrator who shares the pronoun still keeps it from picking anybody else.
- A later *she* or *her hands* in an action or a tag is its subject again, if it fits the subject and nobody else whom the sentence names.
- A name addresses someone when punctuation sets it apart, or it follows a word such as *please*, *listen* or *you*. `“Ada come here.”` doesn't address her, and nor does `“It’s me, Ada.”`
- Somebody who acts partway through a clause, as in `At the door Emeka shook his head`, isn't given the next speech for that. It's unknown, or counted in a conversation, unless it has a tag or he was already the paragraph's speaker.
- Two quotations with no narration between them are two turns, even in one paragraph.
- A quoted word or title inside the narrator's sentence stays narration, unless it has a label. Where it could as well be a short speech, as in `Ada lent him her favourite, “Emma”.`, it's unknown. A quotation inside a speech is part of that speech.
- A quotation begins a sentence if it follows a full stop, `?`, `!`, `…`, a colon or another speech, or begins its paragraph. If it only lacks the comma before its tag, a name in it addresses someone just as it would with the comma.
- A mark with no space before it opens a speech, if none is open, when it follows punctuation and an ellipsis comes next, or when it follows a verb of speaking and a comma.
- A speech whose opening or closing mark is missing is unknown, even with a tag. A missing closing mark can't be seen if the next paragraph opens a speech, so the two are read as one, which is unknown if they point to two characters. Dialogue that's set with dashes and no quotation marks is narration.
- An apostrophe that keeps a speech open is listed for checking even if the speech is unknown, or the next paragraph has a label of its own. `‘25,000` and `‘10.30` have more than two digits, so their mark opens a quotation.
- A song's label can be any voice, and can be on an earlier paragraph of the same speech. A quotation in other marks inside a song is part of it.
- A label only reaches back to earlier quotations under a `[[talking: …]]` that names somebody. It doesn't override a later quotation's own tag, except in a paragraph that continues its speech.
- Whoever is in the narration beside a labeled speech counts as being there, except the subject of a tag that the label overrules. So `The nurse said, [[Ada]] “Go.”` brings in no third person, and `The nurse smiled. [[Ada]] “Go.”` does.
- `[[` always begins a label, so a chapter can't use it for anything else. Single brackets are ordinary text.
- A silence goes by its words alone, so a character's name such as Silence is one. Emphasis or a line's end can come between its two words, but punctuation can't. A hyphen makes one word, so *silent-footed* isn't one.
- `“Go.” Ada did not reply.` has no tag, just as `“Go.” Ada said nothing.` has none, and nor has `“Amen,” Tunde broke the silence.` Whoever is silent still counts as being there, and as doing something between two speeches. `Silence followed.` and `No reply.` bring in nobody.
- The script keeps quotation marks and emphasis, turns each run of whitespace into one space, and wraps at 80 columns.

### In a conversation, which `[[talking: Ada, Emeka]]` begins
- Paragraphs and scene breaks are found as if the label's line weren't there, with the wider of the gaps above and below it. If that gap is a scene break, the break is on that side of the label, or above it if they're equal. A tag that ends in a colon reaches past the label.
- `talking` and `anyone` can be in any case. A quotation labeled `[[narrator]]` isn't speech, so a conversation needs more than that. The label can follow an open speech if the next paragraph has a label of its own.
- A paragraph's speaker is carried forward before it's carried backward. It isn't carried back to a speech that has somebody else's action or pronoun, or that addresses the speaker, or past a reply's tag that names the speaker, as in `“Go!” Emeka replied, “Never.”` A stranger's tag is carried back too, as unknown.
- The speech that has the clue shows the turn's reason, and the turn's others say `same paragraph`. A counted turn shows it on its first speech.
- The action is the sentence before the speech, or the one after it if nobody acts in that. It's somebody else's if a third person or a stranger does anything in it.
- A character who is listed with no pronoun can be *she* or *he*. So *he* settles a turn between that character and a *she*.
- A name that may not be an address, as in `“Ada.”` or `“my sister, Ada”`, settles nothing, but the line is unknown if it would go to Ada. A third person's name like that makes the next turn unknown, and so does addressing a stranger.
- A turn is also unknown if the count gives it to one of the two, and only the other does something between its speeches. The count goes on past both kinds of line.
- A silence only ends the count. A turn straight after one that addresses a third person is still unknown.

### Where one person is talking, which `[[talking: Ada]]` begins
- It's a conversation as far as its label, a paragraph's speaker and which sentence is the action go. The action is somebody else's if anybody but Ada does anything in it.
- A sentence with a silence is passed over, so the action is then the sentence after the speech. That leaves out somebody else's whose only silence is *silent* or *silence*: `Ada was silent.` is passed over, and `Emeka was silent.` isn't. Somebody else's silence still parts two speeches of a paragraph, and each is then a turn.
- Her own action, or a *she* that can mean her, makes her the paragraph's speaker from there on. Until then, a clue against her makes the whole turn unknown, as in `“Go.” It rained. “Now,” he said.`
- A turn that would be hers is unknown if it addresses her, or may. The speech with her name in it says `the clues point to Ada, whom it addresses`.
