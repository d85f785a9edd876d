// Something wrong with a line of an input, worded for the person who wrote it.
pub data Problem { line: Int, message: Text }

// A model's problems are all reported at once, so that one run is enough to find them.
pub data Refusal { problems: List<Problem> }

pub fn refuse_if_any(take problems: List<Problem>) {
  if problems.is_empty() { return }
  problems.sort_by(problem => problem.line)
  fail Refusal { problems }
}
