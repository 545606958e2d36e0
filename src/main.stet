import cli
import io
import system
import ./cast
import ./input { Mistake }
import ./layout
import ./page
import ./script

// Writes a chapter as a script for an audiobook's cast, saying who speaks each line and why.
data Options {
  cast: cli.File,  // the cast list, with lines such as: Adaeze Okafor (she): Ada, Dr. Okafor
  chapter: cli.File?,  // the chapter as UTF-8 text, or else standard input
  paragraphs: layout.Style?,  // whether each line is a paragraph, if the guess is wrong
}

Options is cli.Cli {
  cast as "CAST", chapter as "CHAPTER", paragraphs as "--paragraphs"
}

data Failure { exit_code: u8, message: Text }

fn mistake_in(file: cli.File?, mistake: Mistake) -> Failure {
  name = file?.text() else "standard input"
  Failure { exit_code: 1, message: "{name}, line {mistake.line}: {mistake.message}" }
}

fn read_text(file: cli.File?) -> Text {
  bytes = io.reader_or_stdin(file?.path()).read_all() catch e {
    fail Failure { exit_code: 2, message: "{e}" }
  }

  input.decode(bytes) catch e { fail mistake_in(file, e) }
}

fn run(options: Options) {
  // What's printed has the words of the chapter's cues.
  claim if succeeds {
    any script.make(chapter, _, _) returned cues {
      (any read_text(file) returned text { file == options.chapter and text == chapter })
        and io.printed() is some(out)
        and page.read_out(out) == page.words_of(cues)
    }
  }

  people = cast.parse(read_text(options.cast)) catch Mistake(e) { fail mistake_in(options.cast, e) }
  chapter = read_text(options.chapter)
  cues = script.make(chapter, people, options.paragraphs) catch e {
    fail mistake_in(options.chapter, e)
  }

  io.with_stdout(add => add(page.text(cues, people))) catch e {
    fail Failure { exit_code: 3, message: "the script is incomplete: {e}" }
  }

  if page.summary(cues) is some(summary) { io.print_error("who-says: {summary}") }
  if page.apostrophe_warning(cues) is some(warning) { io.print_error("who-says: {warning}") }
}

fn main() -> u8 {
  options = cli.read<Options>("who-says") catch e { return cli.report(e) }
  run(options) catch e {
    return io.report(e.exit_code, "who-says: {system.unquoted_line(e.message)}")
  }

  0
}
