part of flow

pub proof fn runs_in_order(roles: [Role], end: Int, levels: Int) {
  require 0 <= end, every role in roles { role is not :call(_, _) }
  claim run(roles, 0, end, levels) == range_list(0, end)

  if end > 0 { runs_in_order(roles, end - 1, levels) }
}

pub proof fn is_plain_program(lines: [[Word]]) {
  spec roles = roles_of(lines)

  require every role in roles { role is :ordinary }

  claim is_complete(roles) and runs_whole(roles) and main_size(roles) == lines.size
  claim unrolled(lines) == lines

  runs_in_order(roles, lines.size, 4)
}
