// The words that the clues depend on. Each is written as its key, in lower case.
import ./words { set_of }

pub const speech_verbs = set_of("""
  said says say saying asked asks ask asking replied replies reply replying answered answers
  answering told tells tell telling shouted shouts shouting whispered whispers whispering cried cries
  called calls calling added adds adding muttered mutters muttering murmured murmurs murmuring
  continued continues began begins explained explains demanded demands exclaimed exclaims yelled
  yells screamed screams snapped snaps insisted insists repeated repeats responded responds retorted
  admitted advised agreed announced argued assured barked begged bellowed blurted boasted boomed
  chanted chided commanded commented complained conceded concluded confessed corrected countered
  croaked declared echoed enquired greeted growled grumbled inquired instructed interjected
  interrupted joked lamented lied mumbled mused observed offered ordered persisted pleaded prayed
  pressed promised prompted protested queried reassured remarked reminded roared sang scolded shrieked
  stammered stated stuttered suggested swore teased thought threatened thundered urged ventured
  volunteered wailed warned wondered
  """)
