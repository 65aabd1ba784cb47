// A mistake in a formula file, and how it's shown to the file's author.
import scan

// `at` is a byte offset into the file.
pub data Problem { at: Size, message: Text }

// Returns the place and the message, and then the line with a mark under the mistake.
pub fn Problem.describe(self, file_name: Str, source: Str) -> Text {
  position = scan.position(source, @at)
  line = (source.lines().get(position.line - 1) else "").replace("\t", " ")
  mark = "^".pad_start(position.column)
  "{file_name}:{position.line}:{position.column}: {@message}\n  {line}\n  {mark}"
}

expect Problem { at: 6, message: "no" }.describe("f", "a\nb = c\n") == "f:2:5: no\n  b = c\n      ^"
expect Problem { at: 2, message: "no" }.describe("f", "a\n") == "f:2:1: no\n  \n  ^"
