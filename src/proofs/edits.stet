part of edits

// What follows `end` may have been edited, but not so as to lengthen a number or a line.
spec fn can_follow(source: [u8], end: Int, rest: [u8]) -> Bool {
  opaque
  0 <= end <= source.size
    and (if end > reading.top_of(source) and reading.is_line_end(source, end) {
      reading.is_line_end(rest, 0)
    })
    and (if read(source[..end]).place == :in_word
        and (end == source.size or not is_in_number(source[end])) {
          rest.size == 0 or not is_in_number(rest[0])
        })
}

proof fn reads_one_edit(source: [u8], change: Edit, rest: [u8]) {
  require is_harmless(change, source), can_follow(source, change.span.end, rest)

  spec start = change.span.start
  spec before = lines_of(source[..change.span.end] + rest)
  spec after = lines_of(source[..start] + (change.text.bytes + rest))
  claim can_follow(source, start, change.text.bytes + rest)
  claim if replaces_number(change, source) {
    reading.lines_differ_at(
      before,
      after,
      line_index(source, start),
      word_index(source, start),
      change.text.bytes,
    )
  } else {
    after == before
  }

  head = source[..start]
  was = source[start..change.span.end]
  now = change.text.bytes
  if replaces_number(change, source) {
    reading.reads_more_number(head, was)
    reading.reads_new_number(head, was, now, rest)
  } else if stays_in_comment(change, source) {
    reading.reads_more_comment(head, was)
    reading.reads_on_alike(head + was, head + now, rest)
  } else if start <= reading.top_of(source) {
    reading.reads_on_alike(head, head + now, rest)
  } else {
    reading.ignores_line_ending(head, head + now, rest)
  }
}

// The edits are made from the last to the first, so that each one's positions still hold.
proof fn reads_spliced(source: [u8], edits: [Edit], end: Int, rest: [u8]) {
  require every change in edits { is_harmless(change, source) }
  require every at in 1..edits.size { edits[at - 1].span.end <= edits[at].span.start }
  require can_follow(source, end, rest), if edits.last() is some(last) { last.span.end <= end }
  claim differs_only_by(
    edits,
    source,
    lines_of(source[..end] + rest),
    lines_of(spliced(source, edits, end) + rest),
  )

  last = edits.last() else return
  earlier = edits[..edits.size - 1]
  copied = source[last.span.end..end] + rest
  reads_one_edit(source, last, copied)
  reads_spliced(source, earlier, last.span.start, last.text.bytes + copied)
  prove source[..last.span.end] + copied == source[..end] + rest
  prove spliced(source, earlier, last.span.start) + (last.text.bytes + copied)
    == spliced(source, edits, end) + rest
}
