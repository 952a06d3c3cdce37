// Where the main program and each subprogram are, in a file that has an M98 or an M99.
import ./blocks { Block, Role }
import ./flow
import ./meaning
import ./problem { Problem }
import ./reading { Word, lines_of }
import ./tokens

// There's a block for each line of code, and `beginnings` has the place of each subprogram's O.
pub type Layout {
  pub readonly blocks: List<Block>,
  pub readonly main_size: Size,
  pub readonly beginnings: Map<Int, Size>,
}
  claim are_beginnings(@beginnings, @blocks)

type Part = main | between_programs | subprogram

pub spec fn Layout.roles(self) -> [Role] { @blocks.map(block => block.role) }

spec fn are_beginnings(beginnings: Map<Int, Size>, all: [Block]) -> Bool {
  (every number, at in beginnings { at < all.size and all[at].role == :beginning(number) })
    and every at, block in all {
      if block.role is :beginning(number) { beginnings.get(number) == at }
    }
}

pub spec fn Layout.stands_for(self, lines: [[Word]]) -> Bool {
  @blocks.size == lines.size
    and (every at, block in @blocks { blocks.stands_for(block, lines[at]) })
    and @roles() == flow.roles_of(lines)
    and @main_size == flow.main_size(@roles())
}

pub fn read(source: [u8]) -> Layout {
  spec lines = lines_of(source)
  claim if succeeds { result.stands_for(lines) }
  claim if succeeds { flow.is_complete(flow.roles_of(lines)) }

  // The main program can't run on into a subprogram.
  claim if succeeds {
    lines.get(result.main_size - 1) is some(last) and meaning.ends_program(last)
  }

  all = blocks.read_all(source)
  main_size = check_parts(all)
  beginnings = find_beginnings(all, main_numbers(source, all[0].line))
  for block in all {
    if block.role is :call(number, _) and not beginnings.has(number) {
      fail block.problem(
        "O{number} isn't a subprogram in this file, so it can't be remapped: add it after the M30"
      )
    }
  }

  Layout {
    blocks: all,
    main_size: main_size else panic("there's a call, so a subprogram follows the main program"),
    beginnings,
  }
}

// The place of the subprogram's O line, and the one after its M99.
pub fn Layout.bounds(self, number: Int) -> (Size, Size) {
  claim flow.bounds(@roles(), number) is some((start, end))
    and result.0 == start
    and result.1 == end

  start = @beginnings.get(number) else panic("every subprogram that's called is in the file")
  last = @blocks[start..].find_where(block => block.role is :ending)
    else panic("every subprogram has an M99")
  (start, start + last + 1)
}

// Returns the main program's size, or none if it runs to the file's end with no M2 or M30.
fn check_parts(all: [Block]) -> Size? {
  claim if succeeds and result is some(size) {
    0 < size <= all.size
      and all[size - 1].ends_program()
      and (size == all.size or all[size].role is :beginning(_))
      and every at in 0..size { all[at].role is not :beginning(_) | :ending }
  }

  claim if succeeds {
    every at, block in all {
      if block.role is :beginning(_) {
        any last in at..all.size { all[last].role is :ending }
      }
    }
  }

  var current = Part.main, main_size: Size? = none
  for at, block in all {
    invariant (current == :main) == (main_size is none)
    invariant if main_size is some(size) {
      0 < size <= at
        and all[size - 1].ends_program()
        and if size == at { current == :between_programs } else { all[size].role is :beginning(_) }
    }

    match current {
      :main => {
        if block.role is :ending { fail block.problem("M99 can only end a subprogram") }
        if block.role is :beginning(_) {
          fail block.problem("the main program has to end with M2 or M30 before a subprogram")
        }

        if block.ends_program() {
          current = :between_programs
          main_size = at + 1
        }
      }
      :between_programs => {
        if block.role is not :beginning(_) {
          fail block.problem("there's code between programs: a subprogram begins with an O line")
        }

        current = :subprogram
      }
      :subprogram => {
        if block.role is :beginning(_) { fail unfinished(all[at - 1]) }
        if block.has_end_code { fail block.problem("a subprogram can't have an M2 or M30") }
        if block.role is :ending { current = :between_programs }
      }
    }
  }

  if current == :subprogram { fail unfinished(all[all.size - 1]) }
  main_size
}

fn unfinished(last: Block) -> Problem {
  last.problem("the subprogram has no end, and may have been cut short: if it's whole, add M99")
}

fn find_beginnings(all: [Block], taken: [F64]) -> Map<Int, Size> {
  claim if succeeds { are_beginnings(result, all) }

  var beginnings = Map<Int, Size>()
  for at, block in all {
    :beginning(number) = block.role else continue
    if beginnings.has(number) or taken.has(F64(number)) {
      first = all[beginnings.get(number) else 0]
      fail block.problem("O{number} is already used on line {first.line}")
    }

    beginnings[number] = at
  }

  beginnings
}

// The main program's O needn't be digits alone, and a control may well take O10. for O10.
fn main_numbers(source: [u8], first_line: Int) -> List<F64> {
  var numbers = List<F64>()
  tokens.each_line(source, line => {
    if line.number != first_line { return }
    for token in line.code(source) {
      if token is :word(word) and word.letter == 'O' {
        if word.number.of(source).to_float() is some(number) { numbers.push(number) }
      }
    }
  })

  numbers
}
