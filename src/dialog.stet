// How the commands talk to the member of staff who runs them.
import printf

// Names and places come from the public, so they mustn't be able to control the terminal.
pub fn say(line: Str) { Console.print(printf.replace_control_chars(line)) }

// The command won't do what was asked, though nothing has gone wrong.
pub data Refusal { reason: Text }

pub fn refuse(reason: Str) -> Refusal { Refusal { reason } }
