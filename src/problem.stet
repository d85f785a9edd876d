// Something wrong with a line of an input, worded for the person who wrote it.
pub data Problem { line: Int, message: Text }
