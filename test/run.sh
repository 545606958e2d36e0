#!/bin/sh
# Tests the output and exit codes of the built program, $PROGRAM. It runs in an empty folder.
set -eu

# Runs a command, saves what it prints in the files out and err, and checks its exit code.
expect_exit() {
  expected_code=$1
  shift
  code=0
  "$@" > out 2> err || code=$?
  if [ "$code" != "$expected_code" ]; then
    echo "$*: expected exit code $expected_code, but got $code: $(cat err)"
    exit 1
  fi
}

expect_text() {
  grep -qF -- "$2" "$1" || { echo "expected '$2' in $1, but got: $(cat "$1")"; exit 1; }
}

sample=$(dirname "$0")/../sample
expect_exit 0 "$PROGRAM" "$sample/cast.txt" "$sample/chapter.txt"
diff "$sample/script.txt" out
expect_text err 'the speaker is unknown on line 32'

# About 4 MB, which is longer than any one novel. Every word has to come out, in order.
awk '{ text = text $0 "\n" } END { for (i = 0; i < 4000; i++) print text }' "$sample/chapter.txt" > novel
expect_exit 0 "$PROGRAM" "$sample/cast.txt" novel
sed 's/\[\[Ada\]\]//' novel | tr -s ' \n' '\n\n' > expected
grep '^ ' out | sed 's/^ *//' | tr ' ' '\n' > printed
cmp expected printed

# One huge, padded paragraph of speeches once took minutes.
awk 'BEGIN { for (i = 0; i < 200000; i++) printf " "; for (i = 0; i < 100000; i++) printf "\"a\" " }' > padded
expect_exit 0 timeout 30 "$PROGRAM" "$sample/cast.txt" padded

# So did a speech with a long run of marks before many possessives.
awk 'BEGIN { printf "‘"; for (i = 0; i < 400000; i++) printf "“"; for (i = 0; i < 100000; i++) printf "boys’ x " }' > possessives
expect_exit 0 timeout 30 "$PROGRAM" "$sample/cast.txt" possessives

# And a paragraph of many labeled phrases that each close at an apostrophe.
awk 'BEGIN { for (i = 0; i < 100000; i++) printf "[[narrator]] ‘Big boys’ never paid. " }' > phrases
expect_exit 0 timeout 30 "$PROGRAM" "$sample/cast.txt" phrases

# The search for a song's end mustn't start again at each line, whether or not it finds one.
awk 'BEGIN { print "[[Ada]] ‘Abide,"; for (i = 0; i < 100000; i++) print "\nThe boys’ song," }' > song
expect_exit 0 timeout 30 "$PROGRAM" "$sample/cast.txt" song
printf '\nAmen.’\n' >> song
expect_exit 0 timeout 30 "$PROGRAM" "$sample/cast.txt" song
expect_text out 'line 200003: continues the speech on line 1'

# A conversation of 200,000 turns is counted from its last line, and one paragraph of as many
# speeches is carried back from its last tag.
awk 'BEGIN { print "[[talking: Ada, Tunde]]"; for (i = 0; i < 200000; i++) print "\n“Go.”"; print "\n“Go,” said Ada." }' > talk
expect_exit 0 timeout 30 "$PROGRAM" "$sample/cast.txt" talk
expect_text out 'ADA  (line 3: taking turns, counted from line 400003)'
awk 'BEGIN { print "[[talking: Ada, Tunde]]\n"; for (i = 0; i < 200000; i++) printf "“Go.” It rained. "; print "“Go,” said Papa." }' > talk
expect_exit 0 timeout 30 "$PROGRAM" "$sample/cast.txt" talk
[ "$(grep -c '^CHIEF OKAFOR' out)" = 200001 ]

# Each of 200,000 turns is a run by itself, apart from the last two.
awk 'BEGIN { print "[[talking: Ada, Tunde]]"; for (i = 0; i < 200000; i++) print "\nThere was no answer. “Go.”"; print "\n“Go,” said Ada." }' > silences
expect_exit 0 timeout 30 "$PROGRAM" "$sample/cast.txt" silences
[ "$(grep -c '^UNKNOWN' out)" = 199999 ]
expect_text out 'TUNDE  (line 400001: taking turns, counted from line 400003)'

awk 'BEGIN { for (i = 0; i < 100000; i++) print "[[talking: Ada, Tunde]]\n\n“Go,” she said.\n" }' > talks
expect_exit 0 timeout 30 "$PROGRAM" "$sample/cast.txt" talks
[ "$(grep -c '^ADA' out)" = 100000 ]

# One person talks through 200,000 silences, and through one paragraph of as many speeches.
awk 'BEGIN { print "[[talking: Ada]]"; for (i = 0; i < 200000; i++) print "\n“Tunde?” Tunde said nothing." }' > call
expect_exit 0 timeout 30 "$PROGRAM" "$sample/cast.txt" call
[ "$(grep -c '^ADA .*the only one talking' out)" = 200000 ]
awk 'BEGIN { print "[[talking: Ada]]\n"; for (i = 0; i < 200000; i++) printf "“Go.” It rained. "; print "“Go,” she said." }' > sermon
expect_exit 0 timeout 30 "$PROGRAM" "$sample/cast.txt" sermon
[ "$(grep -c '^ADA .*same paragraph' out)" = 200000 ]

# A possible tag is weighed against an action 200,000 sentences before it, and a tag can have as
# many words of noticing or whos in it.
awk 'BEGIN { printf "Tunde sat. "; for (i = 0; i < 200000; i++) printf "It rained. "; print "“Go.” Ada offered him a chair." }' > possible
expect_exit 0 timeout 30 "$PROGRAM" "$sample/cast.txt" possible
expect_text out 'UNKNOWN  (line 1: the clues disagree)'
awk 'BEGIN { printf "“Go,” Ada "; for (i = 0; i < 200000; i++) printf "saw rain wondered who "; print "and saw Tunde shouting, “No.”" }' > noticed
expect_exit 0 timeout 30 "$PROGRAM" "$sample/cast.txt" noticed
[ "$(grep -c '^UNKNOWN' out)" = 2 ]

# Each of 50,000 indented scenes has a numbered heading, and a reply that's a paragraph of one line.
awk 'BEGIN { for (i = 1; i <= 50000; i++) print "  " i ". The Market\n  “Come in before the\nrain,” said Ada.\n  “No,” Tunde cut in.\n  “Why?”" }' > indented
expect_exit 0 timeout 30 "$PROGRAM" "$sample/cast.txt" indented --paragraphs wrapped
[ "$(grep -c '^SCENE BREAK' out)" = 50000 ]
[ "$(grep -c '^ADA .*taking turns' out)" = 50000 ]

printf '[[Bola]] "Go."\n' > mislabeled
expect_exit 1 "$PROGRAM" "$sample/cast.txt" mislabeled
expect_text err "line 1: [[Bola]] isn't in the cast list"

expect_exit 2 "$PROGRAM" missing
expect_text err 'no such file or folder'

expect_exit 2 "$PROGRAM" "$sample/cast.txt" --paragraphs neither

if [ -w /dev/full ]; then
  expect_exit 3 sh -c '"$@" > /dev/full' sh "$PROGRAM" "$sample/cast.txt" "$sample/chapter.txt"
  expect_text err 'the script is incomplete'
fi

expect_exit 0 "$PROGRAM" --help
expect_text out usage
