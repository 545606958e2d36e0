// A conversation runs from [[talking: Ada, Emeka]] to a scene break or the next such label.
import ./clues { Passage }
import ./input { Mistake }
import ./pieces { Piece }

// Refuses a label that would do nothing, since the editor will think that it has been followed.
pub fn refuse_idle_labels(pieces: [Piece], passages: [Passage]) {
  var is_talking = false
  for at, passage in passages {
    line = pieces[at].line
    match passage {
      :talking(some(_)) if not has_speech(passages[at + 1..]) => fail Mistake {
        line,
        message: "nobody speaks between [[talking: …]] and the end of its conversation",
      }
      :talking(none) if not is_talking => fail Mistake {
        line,
        message: "[[talking: anyone]] has no conversation to end",
      }
      :talking(two) => is_talking = two is not none
      :scene_break => is_talking = false
      :speech(_) | :continuation(_) | :interlude(_) | :aside => {}
    }
  }
}

// Whether anybody speaks in the conversation that these passages begin with.
fn has_speech(passages: [Passage]) -> Bool {
  end = passages.find_where(passage => passage is :talking(_) | :scene_break) else passages.size
  passages[..end].any(passage => passage is :speech(speech) and speech.label != :narrator)
}
