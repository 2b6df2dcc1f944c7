// How the commands talk to the member of staff who runs them.
import io
import printf

// Names and places come from the public, so they mustn't be able to control the terminal.
pub fn say(line: Str) { Console.print(printf.replace_control_chars(line)) }

pub fn warn(line: Str) { io.print_error(printf.replace_control_chars(line)) }

pub const max_answer_bytes = 1024

// Asks until the answer is one of the options, and returns its position. There's no default.
pub fn ask(question: Str, options: [Text]) -> Size {
  // The answer is the last line that staff typed.
  claim if succeeds {
    last io.read_stdin_line returned some(line) and options.get(result) == as_answer(line)
  }

  loop {
    say("{question} [{options.join("/")}]")
    line = io.read_stdin_line(max_answer_bytes) else fail refuse("the question wasn't answered")
    if options.find(as_answer(line)) is some(at) { return at }
  }
}

pub fn as_answer(line: [u8]) -> Text { line.utf8_lossy().trim().lower_ascii() }

pub fn confirm(question: Str) -> Bool {
  claim if succeeds {
    last io.read_stdin_line returned some(line) and result == (as_answer(line) == "y")
  }

  ask(question, ["y", "n"]) == 0
}

// The command won't do what was asked, though nothing has gone wrong.
pub data Refusal { reason: Text }

pub fn refuse(reason: Str) -> Refusal { Refusal { reason } }
