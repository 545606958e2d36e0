# Notes

## Open questions about the spec
- **Where does an editor write a correction?** The spec only says "inline". Here it goes in the chapter, as `[[Ada]]` before the quotation, so that it survives the next run. A script is never read back.
- **How much evidence is enough?** The spec doesn't say. A wrong voice costs a retake and an unknown one costs a label, so clues that disagree give unknown.

## Rules that must always hold
1. Every word of the chapter is in the script once, in order.
2. A speech that the editor has labeled goes to that voice, whatever the clues say.
3. Nobody is given a line because of who spoke before a scene break.
4. A speech without enough evidence is labeled unknown, and every choice has its reason.
5. Nobody is guessed to be the speaker of a line that addresses them.
6. An editor's label is never silently ignored.
