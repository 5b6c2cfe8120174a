// A listing is a text with an entry on each line, as `Entry.line` writes it.
import io
import system
import ./entries { Entry }
import ./invisible
import ./symbols

pub data BadLine { number: Int, problem: Text }

pub BadLine is Shown {
  fn text(self) -> LogLine { system.unquoted_line("line {@number}: {@problem}") }
}

// Reads standard input if there's no path. It fails at the first line that's wrong.
pub fn read(path: Path?) -> List<Entry> {
  claim if succeeds {
    every entry in result { entry.is_visible() }
  }

  var listed = List<Entry>(), number = 0
  io.reader_or_stdin(path).each_line(line => {
    number += 1
    entry = read_line(line) catch e {
      problem = match e {
        MissingTab(_) => "expected a spelling, a tab and the sounds"
        symbols.Problem(problem) => "{problem.message}"
        invisible.Found(found) => "{found}"
      }

      fail BadLine { number, problem }
    }

    if entry is some(found) { listed.push(found) }
  })

  listed
}

pub data MissingTab {}

// Returns none for a blank line or a comment. A line with a tab is never a comment, since a
// spelling may begin with #.
pub fn read_line(raw_line: [u8]) -> Entry? {
  line = without_byte_order_marks(raw_line)
  if line.trim().is_empty() { return none }
  (spelling, rest) = line.cut('\t')
  if rest is none and line.starts_with("#") { return none }
  sounds = rest else {
    invisible.refuse(line.utf8_lossy())  // It may look just like a blank line or a comment.
    fail MissingTab {}
  }

  entries.new_entry(symbols.read_spelling_without_numbers(spelling), symbols.read_sounds(sounds))
}

// Where files have been joined, the mark that began each one is at the start of a line.
fn without_byte_order_marks(line: [u8]) -> [u8] {
  var rest = line
  while rest.strip_prefix("\u{feff}") is some(after) { rest = after }
  rest
}
