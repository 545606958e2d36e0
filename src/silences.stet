// Finds where the narrator says that somebody doesn't speak. The text can't always say who speaks
// next, so this goes by the words alone.
import ./english
import ./words

pub type Kind =
  | word    // only "silent" or "silence", which is also in "Tunde broke the silence"
  | phrase  // such as "said nothing"

pub fn find(narration: Str) -> Kind? {
  all = words.split(narration)
  var found: Kind? = none
  for at, word in all {
    if at > 0 and is_phrase(all[at - 1].key, word.key) { return :phrase }
    if word.key[..] is "silent" | "silence" { found = :word }
  }

  found
}

pub fn is_in(narration: Str) -> Bool { find(narration) is not none }

// Whether two words, given by their keys, make a silence such as "no reply".
pub fn is_phrase(first: Str, second: Str) -> Bool {
  match first {
    "said" | "says" => second == "nothing"
    "kept" | "keeps" => second == "quiet"
    else => (first is "no" | "not" or first.ends_with("n't")) and english.withheld.has(second)
  }
}
