// Something wrong with one line of a program or a tool list.
pub data Problem { line: Int, message: Text }
