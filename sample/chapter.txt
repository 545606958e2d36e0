Chapter Three

The generator had been coughing since dusk, and by the time Ada came through
the gate it had given up altogether.

‘You are late,’ said Chief Okafor from the veranda.

‘There was go-slow on Third Mainland, Papa.’

‘There is always go-slow. Your mother used to leave at four.’

‘Mummy didn’t have the boys’ ward to look after.’

The old man folded his newspaper. ‘Sit down. When I was your age I walked from
Nnewi to Onitsha with a sewing machine on my head, and I was never late.

‘Not once. Ask anybody who is still alive.’

‘They are all tired of being asked,’ she said.

Tunde came round the side of the house with a jerrycan, whistling the one hymn
he called his ‘travelling song’.

‘Tunde, is there diesel?’ Ada asked.

‘E don finish since morning, ma.’

‘Then we shall eat in the dark.’

* * *

‘Three thousand, last price.’

Mama Nkechi did not look up from her peppers.

[[Ada]] ‘It was two thousand on Saturday.’

‘On Saturday,’ said the trader, ‘it had not rained in Kano.’

‘Two-five.’

‘Bring money.’
