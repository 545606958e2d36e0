SCENE BREAK
    Chapter Three

NARRATOR
    The generator had been coughing since dusk, and by the time Ada came through
    the gate it had given up altogether.

CHIEF OKAFOR  (line 6: speech tag "said Chief Okafor")
    ‘You are late,’
NARRATOR
    said Chief Okafor from the veranda.

ADA  (line 8: addresses Chief Okafor, and nobody else is nearby)
    ‘There was go-slow on Third Mainland, Papa.’

CHIEF OKAFOR  (line 10: taking turns, after lines 6 and 8)
    ‘There is always go-slow. Your mother used to leave at four.’

ADA  (line 12: taking turns, after lines 8 and 10)
    ‘Mummy didn’t have the boys’ ward to look after.’

NARRATOR
    The old man folded his newspaper.
CHIEF OKAFOR  (line 14: action beside it, "The old man folded his newspaper")
    ‘Sit down. When I was your age I walked from Nnewi to Onitsha with a sewing
    machine on my head, and I was never late.

CHIEF OKAFOR  (line 17: continues the speech on line 14)
    ‘Not once. Ask anybody who is still alive.’

ADA  (line 19: taking turns, after lines 12 and 14)
    ‘They are all tired of being asked,’
NARRATOR
    she said.

NARRATOR
    Tunde came round the side of the house with a jerrycan, whistling the one
    hymn he called his ‘travelling song’.

ADA  (line 24: speech tag "Ada asked")
    ‘Tunde, is there diesel?’
NARRATOR
    Ada asked.

TUNDE  (line 26: addressed by name in the turn on line 24)
    ‘E don finish since morning, ma.’

ADA  (line 28: taking turns, after lines 24 and 26)
    ‘Then we shall eat in the dark.’

SCENE BREAK
    * * *

UNKNOWN  (line 32: nothing says who speaks)
    ‘Three thousand, last price.’

NARRATOR
    Mama Nkechi did not look up from her peppers.

ADA  (line 36: editor's label)
    ‘It was two thousand on Saturday.’

MAMA NKECHI  (line 38: speech tag "said the trader")
    ‘On Saturday,’
NARRATOR
    said the trader,
MAMA NKECHI  (line 38: same paragraph as the speech on line 38)
    ‘it had not rained in Kano.’

ADA  (line 40: taking turns, after lines 36 and 38)
    ‘Two-five.’

MAMA NKECHI  (line 42: taking turns, after lines 38 and 40)
    ‘Bring money.’
