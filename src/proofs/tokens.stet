part of tokens

// One step of `Line.code`: the token at `at` ends at `end`, and the blanks after it at `next`.
proof fn reads_token(
  source: [u8],
  line: Line,
  code: [Token],
  at: Int,
  token: Token,
  end: Int,
  next: Int,
) {
  require line.span.start <= at < end <= next <= line.span.end <= source.size
  require is_token(source[..line.span.end], at, token, end),
    every i in end..next { is_blank(source[i]) }
  claim if token is :comment(_) or is_plain(token) { not is_in_number(source[at]) }
  claim if is_line(source, line)
      and is_code_of(code, source, line.span.start, at)
      and read(source[..at]).place != :in_comment
      and (token is :comment(_) or is_plain(token))
      and (next == line.span.end or not is_in_number(source[next])) {
    is_code_of(
      if token is :comment(_) { code } else { code + [token] },
      source,
      line.span.start,
      next,
    ) and read(source[..next]).place != :in_comment
  }

  if not is_line(source, line) or read(source[..at]).place == :in_comment { return }
  reading.reads_byte(source, at)
  reading.reads_blanks(source, end, next)
  match token {
    :comment(_) => { reading.reads_comment(source, at + 1, end - 1) }
    :word(word) => {
      reading.reads_blanks(source, at + 1, word.number.start)
      reading.reads_number(source, word.number.start, end)
    }
    else => {}
  }
}

pub proof fn reads_line_ending(source: [u8], line: Line) {
  require is_line(source, line)

  spec lines = lines_of(source[..line.span.end])
  claim lines.is_prefix_of(lines_of(source))
  claim if line.next_start == source.size {
    lines_of(source) == lines
  } else {
    is_line_start(source, line.next_start) and read(source[..line.next_start]).lines == lines
  }

  reading.keeps_lines(source, line.next_start, source.size)
}
