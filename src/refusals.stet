// How input that can't be used is reported.
import io

// The input can't be used, so nothing is printed but the message.
pub data Refusal { message: Text }

pub fn complain(message: Str) { io.print_error("untangle: {message}") }

// Reading goes on after a bad line, so that one run reports them all.
pub type BadLines { pub readonly count: Size = 0 }

pub fn BadLines.new() -> BadLines { BadLines {} }

pub fn BadLines.report(edit self, number: Int, reason: Str) {
  complain("line {number}: {reason}")
  @count += 1
}

// An answer that left a line out could be wrong.
pub fn BadLines.refuse_if_any(self) {
  if @count > 0 {
    fail Refusal { message: "{@count.with_noun("line", "lines")} couldn't be read" }
  }
}
