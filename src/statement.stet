// Splits a layout into statements. Each is a line such as `number x 21-26 implied=5 allow-zero`.
import shlex
import ./problem { Problem }

// `words` holds what hasn't been used yet, so that a misspelled option is left over and reported.
pub type Statement { pub readonly line: Int, pub readonly keyword: Text, words: List<Text> }

pub fn split(text: Str) -> List<Statement> {
  var statements = List<Statement>()
  for index, line in text.trim_prefix("\u{feff}").lines() {
    words = shlex.split(line, skip_comments: true)
      else fail Problem { line: index + 1, message: "a quote isn't closed" }
    [keyword, ..] = words else continue
    statements.push(Statement { line: index + 1, keyword, words: copy words[1..] })
  }

  statements
}

pub fn Statement.problem(self, message: Str) -> Problem { Problem { line: @line, message } }

// Takes the next word, which the statement has to have.
pub fn Statement.word(edit self, what: Str) -> Text {
  if @words.is_empty() { fail @problem("`{@keyword}` needs {what}") }
  @words.remove(0)
}

// Takes a word such as allow-zero, and returns whether it was there.
pub fn Statement.flag(edit self, name: Str) -> Bool {
  at = @words.find_where(word => word == name) else return false
  _ = @words.remove(at)
  true
}

// Takes a word such as implied=5, and returns its value.
pub fn Statement.option(edit self, name: Str) -> Text? {
  at = try @words.find_where(word => word.starts_with("{name}="))
  word = @words.remove(at)
  copy word[name.size + 1..]
}

// Takes all the words that are left.
pub fn Statement.rest(edit self) -> List<Text> { replace(edit @words, []) }

pub fn Statement.finish(self) {
  if @words.first() is some(word) {
    fail @problem("`{@keyword}` has an unknown or repeated `{word}`")
  }
}
