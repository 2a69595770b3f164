// What a user is told when a file is refused.

// What's wrong with a file. The message names the line, if one line is at fault.
pub data Refusal { message: Text }

pub Refusal is Shown {
  fn text(self) -> Text { @message }
}

pub fn Refusal.on_line(line: Int, message: Str) -> Refusal {
  Refusal { message: "{message}, on line {line}" }
}
