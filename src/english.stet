// The words that the clues depend on. Each is written as its key, in lower case.
import ./words { set_of }

pub const speech_verbs = set_of("""
  said says say saying asked asks ask asking replied replies reply replying answered answers
  answering told tells tell telling shouted shouts shouting whispered whispers whispering cried cries
  called calls calling added adds adding muttered mutters muttering murmured murmurs murmuring
  continued continues began begins explained explains demanded demands exclaimed exclaims yelled
  yells screamed screams snapped snaps insisted insists repeated repeats responded responds retorted
  admitted advised agreed announced argued assured barked begged bellowed blurted boasted boomed
  chanted chided commanded commented complained conceded concluded confessed corrected countered
  croaked declared echoed enquired greeted growled grumbled inquired instructed interjected
  interrupted joked lamented lied mumbled mused observed offered ordered persisted pleaded prayed
  pressed promised prompted protested queried reassured remarked reminded roared sang scolded shrieked
  stammered stated stuttered suggested swore teased thought threatened thundered urged ventured
  volunteered wailed warned wondered
  """)

// Whoever does one of these isn't the one who has just spoken.
pub const replying = set_of("""
  replied replies replying answered answers answering responded responds retorted countered
  interrupted interjected
  """)

// These only make a tag when a comma ties them to the speech: “Go on,” Ada smiled.
pub const gesture_verbs = set_of("""
  smiled grinned laughed chuckled giggled sighed nodded shrugged frowned sobbed wept hissed spat
  sneered scoffed snorted gasped breathed groaned moaned grunted panted beamed returned
  """)

pub fn is_tag_verb(key: Str) -> Bool { speech_verbs.has(key) or gesture_verbs.has(key) }

pub const hearing = set_of("""
  hear hears heard hearing overhear overhears overheard overhearing listen listens listened listening
  """)

pub const seeing =
  set_of("see sees saw seen seeing watch watches watched watching find finds found finding")

// The plain forms of the verbs above that can't be worked out from their other forms.
pub const irregular_stems = set_of("sing swear think weep spit")

pub const forms_of_be = set_of("am is are was were been being")

// What may come between a verb and its subject: cut in Emeka.
pub const particles = set_of("in on out up back")

// What may come between a subject and its verb, besides an adverb that ends in "ly".
pub const fillers =
  set_of("had has would then again now also just always often once soon later still")

// What may follow the verb of a tag, and its listener. This leaves out "Ada thought about it".
pub const after_tag =
  set_of("to at as with in from and but when while over back out before after through")

pub const clause_openers = set_of("and but then so when as while until because yet now last")

// A sentence that begins with one of these has its main clause later.
pub const subordinators = set_of("when as while until because")

// These only open a clause if a verb follows its subject: "before Ada spoke", but not "before Ada".
pub const loose_clause_openers = set_of("before after since once till though although")

pub const determiners = set_of("the a an his her my our your their that this one another some")

pub const other_pronouns = set_of("i we you they someone somebody everyone everybody")

pub const object_pronouns = set_of("him her them me us you")

pub const person_nouns = set_of("""
  man woman boy girl child lady gentleman stranger visitor guest friend neighbor neighbour voice
  mother father son daughter brother sister wife husband uncle aunt cousin grandmother grandfather
  driver conductor guard gateman maid houseboy housegirl trader nurse doctor teacher pastor priest
  officer policeman soldier waiter waitress clerk customer boss
  """)

// Several people, where that isn't one of the words above with an s.
pub const group_nouns = set_of("""
  men women children ladies gentlemen wives policemen people others rest parents twins elders family
  crowd choir congregation class students pupils villagers
  """)

pub const amounts =
  set_of("all both many other several two three four five six seven eight nine ten")

// What says which person is meant: "the man at the gate".
pub const after_person = set_of("at beside from in of")

// The words for people that only one pronoun fits.
pub const women = set_of("""
  woman girl lady mother daughter sister wife aunt grandmother maid housegirl waitress
  """)

pub const men = set_of("""
  man boy gentleman father son brother husband uncle grandfather gateman houseboy policeman
  """)

// Mama Ada is Ada's mother.
pub const parent_titles = set_of("mama papa iya baba nne nna maman baban")

pub const titles = set_of("""
  mr mrs ms miss dr doctor prof professor chief oga madam sir lady aunty auntie aunt uncle brother
  sister pastor father rev alhaji alhaja hajiya mallam malam mazi lolo oba igwe engr barrister pa ma
  """)

// Common verbs whose past tense doesn't end in "ed".
pub const irregular_verbs = set_of("""
  came went stood sat rose ran took gave got put held shook spoke knelt bent drew threw left met
  saw heard knew felt kept brought found made lay woke swung slid bit was had did
  """)

// These only count after a pronoun or what may be a name, since many have another use, as in "the
// tea set" and "James’ lost bag".
pub const verbs_after_name = set_of("""
  arose ate awoke bade beat became beheld bet bled blew bore bought bound broke built burnt burst
  cast caught chose clung crept cut dealt dove drank dreamt drove dug fed fell fled flew flung
  forbade forgave forgot fought froze grew ground hid hit hung hurt laid leant leapt learnt led lent
  let lit lost meant mistook overheard overtook paid quit rang read rode sank sent set shone shot
  shrank shut slept slit slung slunk smelt snuck sold sought spat spelt spent spilt split sprang
  spread spun stole strode strove struck stuck swam swept taught thrust tore trod understood undid
  upset wept wet withdrew withheld won wore wound wove wrote wrung
  """)

// These often begin a sentence before such a verb, and aren't names: "Rain fell."
pub const things = set_of("""
  rain thunder lightning wind sun sunlight moonlight light dawn day morning evening dusk night
  darkness shadows silence laughter applause tears sweat blood water smoke dust heat fire fear panic
  anger pain time word news bells doors
  """)

// Words that begin a sentence in place of a person.
pub const impersonal = set_of("it there here that what nothing nobody everything something then")

// A sentence with one of these is about somebody who isn't speaking, as one with a silence is.
pub const listening = set_of("nothing heard hears overheard listened listens")

pub const negations = set_of("not no never didn't couldn't wouldn't")

// One of these is a silence straight after "no", "not" or a word such as "didn't".
pub const withheld = set_of("answer reply respond response say speak")

// These end like boys’ and goin’, but a single mark after one closes a quotation: Ada said, ‘Yes’.
pub const never_with_apostrophe = set_of("""
  yes thanks us this is was has does his hers ours yours theirs always perhaps in again
  """)

// Songs have these with an apostrophe after them: thro’ the night.
pub const cut_short_in_verse = set_of("an n o th tho thro")

// A single mark before one of these closes a quotation: ‘Success’ was a strange word.
pub const never_after_apostrophe = set_of("was meant said asked")

// Nothing that's owned begins with one of these, so they seldom follow a possessive.
pub const never_owned = set_of("""
  about after again aloud among as at before beside but by for from in into is has never nor of on
  over than to too twice under were when which while with without would
  """)

// A verb of speaking doesn't introduce a quotation that follows one of these: asked for “Emma”.
pub const before_title = set_of("about for of from the")

pub const lower_case_in_titles = set_of("a an and at by for from in of on or the to with")

// What can stand between a comma and a name that's used to address someone: "Abeg Emeka, come o."
pub const before_address = set_of("""
  please abeg biko oh ah haba hey hello hi dear yes no thanks sorry welcome morning afternoon evening
  goodnight goodbye bye listen look you
  """)

// These can too, if they begin the clause: "But Emeka, why?"
pub const first_before_address = set_of("but so now then well")

// What comes before "me" or "I" when speakers give their own names: "It's only me, Emeka."
pub const before_own_name = set_of("is was it's that's only just na")

pub const after_address = set_of("o oo ooo please abeg biko dear sir ma jare")

// These have a capital after a comma, but bring nobody new into the conversation.
pub const exclamations = set_of("god lord jesus allah chineke ok sah mum mummy mom dad daddy")

// "Ada's voice shook" is about Ada, as "Ada's mother shook" isn't.
pub const features = set_of("""
  voice tone eyes face lips mouth jaw smile laugh expression gaze head brow shoulders hand hands
  fingers
  """)
