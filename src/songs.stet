// Finds the end of a song, which has a paragraph to a line and marks only at its two ends.
import unicode
import ./cast { Cast }
import ./english
import ./labels
import ./layout { Block }
import ./letters
import ./marks { Family }
import ./words

// `at` is just after the closing mark.
pub data End { paragraph: Int, at: Int }

// What a mark does when a song is open.
type Effect =
  | ends
  | may_end  // It ends the song unless a better mark does.
  | opens
  | may_open  // It opens a speech if a later mark in its paragraph closes one.
  | nothing

// Returns the next mark of `family` from the block at `first` on, if it's a closing one and no
// scene break or speaker's label comes before it.
pub fn find_end(blocks: [Block], first: Int, family: Family, people: Cast) -> End? {
  var fallback: End? = none
  for paragraph in first..blocks.size {
    if blocks[paragraph].kind is :scene_break { break }
    if blocks[paragraph].kind is :talking { continue }

    (text, label) = blocks[paragraph].text.cut_text(labels.opener)
    var may_be_open = false
    for (at, c) in unicode.char_indices(text) {
      if not letters.is_quotation_mark(c) { continue }
      end = End { paragraph, at: at + c.utf8_size() }
      match effect_at(text, at, family, people) {
        :opens => return fallback
        :ends | :may_end if may_be_open => return fallback
        :ends => return end
        :may_end => fallback = fallback else end
        :may_open => may_be_open = true
        :nothing => {}
      }
    }

    if label is not none { break }
  }

  fallback
}

fn effect_at(text: Str, at: Int, family: Family, people: Cast) -> Effect {
  mark = marks.mark_at(text, at) else return :nothing
  if mark.family != family { return :nothing }

  (before, after) = (text[..at], text[at + text[at..].first_chars(1).size..])
  match mark.role {
    :closes => :ends
    :may_close => effect_after_word(before, after, family, people)
    :may_open => if may_lead_to_speech(before) { :may_open } else { :nothing }
    // Each line of verse has a capital, even in 'Twas.
    :opens => if marks.is_clipped(after.first_chars(10).lower_ascii()) { :may_open } else { :opens }
    :adrift => {
      is_closed = marks.extent(text, at, family, :like_speech, people).ending is :closed
      if is_closed or text[at..].starts_with("“") { :opens } else { :ends }
    }
  }
}

// There are two signs that such a mark is an apostrophe or stands for inches: the word before it,
// and a clause that goes on.
fn effect_after_word(before: Str, after: Str, family: Family, people: Cast) -> Effect {
  word = unicode.split_suffix_where(before, c => letters.is_word_char(c)).1.lower_ascii()
  is_number = word[word.size - 1].is_digit()
  if family is :double and not is_number { return :ends }

  fits_word = is_number
    or marks.may_end_in_apostrophe(word)
    or word[word.size - 1] is 'x' | 'z'
    or english.cut_short_in_verse.has(word)
  clause = marks.clause_after(after, people)
  goes_on = not clause.is_empty() and not marks.is_narrators(clause)
  match (fits_word, goes_on) {
    (true, true) => :nothing
    (false, false) => :ends
    else => :may_end
  }
}

// This leaves out the comma in: Stay, 'til the morning.
fn may_lead_to_speech(before: Str) -> Bool {
  last_words = words.split(words.near_end(before))
  last_words.last()?.kind != :comma or last_words.any(word => english.is_tag_verb(word.key))
}
