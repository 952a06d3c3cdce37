// Where each of a file's programs begins and ends. `Part` has the rules. A `Reader` applies them to
// a plain program, which is one with no M98 or M99, and a `Layout` maps any other file.
import ./blocks { Block, Role }
import ./flow
import ./meaning
import ./problem { Problem }
import ./reading { is_line_start, lines_of }
import ./tokens

// Where the next line of code would be. A file is taken for a plain program up to its first M98 or
// M99. In a part that's judged later, a misplaced line waits until the whole file has been read.
pub table Part        | is_plain: Bool | is_judged_later: Bool {
  top                 | true           | false
  plain_program       | true           | false
  after_plain_program | true           | false
  main_program        | false          | true
  between_programs    | false          | true
  subprogram          | false          | true
  after_all_programs  | false          | false
}

pub table Refusal | message: Str {
  no_code         | "the program has no code"
  no_end          | "the program has no end, and may have been cut short: if it's whole, add M30"
  late_number     | "an O number begins a program, so it has to be on the first line of code"
  code_after_end  | "there's code after the program's end"
  m99_in_main     | "M99 can only end a subprogram"
  no_main_end     | "the main program has to end with M2 or M30 before a subprogram"
  code_between    | "there's code between programs: a subprogram begins with an O line"
  early_end       | "a subprogram can't have an M2 or M30"
  no_m99          | "the subprogram has no end, and may have been cut short: if it's whole, add M99"
  never_runs      | "this subprogram never runs, so nothing says which cutter it's for: call it, or take it out"
}

fn Part.after(self, block: Block) -> Part {
  match self {
    :top | :plain_program if block.has_m98_or_m99 => :main_program
    :top | :plain_program if block.ends_program() => :after_plain_program
    :top => :plain_program
    :main_program if block.ends_program() => :between_programs
    :between_programs => :subprogram
    :subprogram if block.role is :ending => :between_programs
    else => self
  }
}

// A % line after any code ends the file.
fn Part.after_percent(self) -> Part {
  if self == :top { :top } else if @is_plain { :after_plain_program } else { :after_all_programs }
}

// A second main program is refused, since it can be started by itself, with any cutter loaded.
fn Part.refusal(self, block: Block) -> Refusal? {
  match self {
    :plain_program if block.begins_program and not block.has_m98_or_m99 => :late_number
    :after_plain_program | :after_all_programs => :code_after_end
    :main_program if block.role is :ending => :m99_in_main
    :main_program if block.role is :beginning(_) => :no_main_end
    :between_programs if block.role is not :beginning(_) => :code_between
    :subprogram if block.role is :beginning(_) => :no_m99
    :subprogram if block.has_end_code => :early_end
    else => none
  }
}

// A file that stops in its main program is refused for a call, whose subprogram can't be there.
fn Part.refusal_at_end(self) -> Refusal? {
  match self {
    :top => :no_code
    :plain_program => :no_end
    :subprogram => :no_m99
    else => none
  }
}

// Gives a block for each line that has code.
pub data Reader { at: Size, line_number: Int = 1, last_code_line: Int = 1, part: Part = :top }

pub fn Reader.new(source: [u8]) -> Reader {
  claim result.has_read(source, 0)

  Reader { at: tokens.start_of(source) }
}

pub spec fn Reader.lines_read(self, source: [u8]) -> Int {
  if @at >= source.size { lines_of(source).size } else { reading.read(source[..@at]).lines.size }
}

// The reader is between lines, after this many that have code. It only says that a plain program
// has ended if it has.
pub spec fn Reader.has_read(self, source: [u8], count: Int) -> Bool {
  (@at == source.size or is_line_start(source, @at))
    and @lines_read(source) == count
    and (@part == :top) == (count == 0)
    and (if @part == :after_plain_program { meaning.ends_after(source, count) })
}

// The block has all that there is to know of this line of code.
pub spec fn is_block_of(block: Block, source: [u8], at: Int) -> Bool {
  words = lines_of(source).get(at) else return false
  blocks.stands_for(block, words)
    and blocks.locates_tool_words(block, words, source, at)
    and block.role == flow.role_of(words, at == 0)
    and flow.only_calls(words)
}

pub fn Reader.next(edit self, source: [u8]) -> Block? {
  proved require @has_read(source, @lines_read(source))
  spec count = (old self).lines_read(source)
  claim if succeeds and result is none {
    count == lines_of(source).size
      and @has_read(source, count)
      and @part.is_plain == (old @part).is_plain
  }

  claim if succeeds and result is some(block) {
    is_block_of(block, source, count)
      and @has_read(source, count + 1)
      and (if @part.is_plain { block.role == :ordinary })
  }

  claim if @part.is_plain { (old @part).is_plain }

  while @at < source.size {
    invariant @has_read(source, count) and @part.is_plain == (old @part).is_plain

    line = tokens.line_at(source, @at, @line_number)
    proof tokens.reads_line_ending(source, line)
    @at = line.next_start
    @line_number += 1
    var block = blocks.read_block(source, line) else {
      if line.code(source) is [:other('%')] { @part = @part.after_percent() }
      continue
    }

    if not @part.is_judged_later and @part.refusal(block) is some(reason) {
      is_uncalled =
        @part == :after_plain_program and is_subprogram(block, source[line.span.start..])
      fail block.problem(if is_uncalled { Refusal.never_runs.message } else { reason.message })
    }

    if block.has_m98_or_m99 or (block.begins_program and @part != :top) {
      block.role = block.read_role(source, line)
    }

    @part = @part.after(block)
    @last_code_line = block.line
    return block
  }

  none
}

// Only an M99 tells a subprogram from a second main program. `rest` begins with the block's line.
fn is_subprogram(first: Block, rest: [u8]) -> Bool {
  first.begins_program
    and tokens.first_line_where(rest, line => blocks.is_m99_line(line.code(rest), rest)) is not none
}

// For a plain program that has been read to the end of its file.
pub fn Reader.check_end(self) {
  if @part.refusal_at_end() is some(reason) {
    fail Problem { line: @last_code_line, message: reason.message }
  }
}

pub spec fn are_blocks_of(all: [Block], source: [u8]) -> Bool {
  all.size == lines_of(source).size and every at, block in all { is_block_of(block, source, at) }
}

pub fn read_all(source: [u8]) -> List<Block> {
  claim if succeeds { are_blocks_of(result, source) }

  var all = List<Block>(), reader = Reader(source)
  while reader.next(source) is some(block) {
    invariant reader.has_read(source, all.size) and all.size <= lines_of(source).size

    all.push(block)
  }

  all
}

// There's a block for each line of code, and `beginnings` has the place of each subprogram's O.
pub type Layout {
  pub readonly blocks: List<Block>,
  pub readonly main_size: Size,
  pub readonly beginnings: Map<Int, Size>,
}
  claim are_beginnings(@beginnings, @blocks)

pub spec fn Layout.roles(self) -> [Role] { @blocks.map(block => block.role) }

spec fn are_beginnings(beginnings: Map<Int, Size>, all: [Block]) -> Bool {
  (every number, at in beginnings { at < all.size and all[at].role == :beginning(number) })
    and every at, block in all {
      if block.role is :beginning(number) { beginnings.get(number) == at }
    }
}

// The main program ends with an M2 or M30, so it can't run on into a subprogram.
pub spec fn Layout.is_of(self, source: [u8]) -> Bool {
  lines = lines_of(source)
  are_blocks_of(@blocks, source)
    and @roles() == flow.roles_of(lines)
    and flow.is_complete(@roles())
    and @main_size == flow.main_size(@roles())
    and lines.get(@main_size - 1) is some(last)
    and meaning.ends_program(last)
}

// For a file that has an M98 or an M99.
pub fn of(take all: List<Block>, source: [u8]) -> Layout {
  proved require are_blocks_of(all, source)
  claim if succeeds { result.is_of(source) }

  main_size = check_parts(all)
  beginnings = find_beginnings(all, main_numbers(source, all[0].line))
  for block in all {
    if block.role is :call(number, _) and not beginnings.has(number) {
      fail block.problem(
        "O{number} isn't a subprogram in this file, so it can't be remapped: add it after the M30"
      )
    }
  }

  Layout {
    blocks: all,
    main_size: main_size else panic("there's a call, so a subprogram follows the main program"),
    beginnings,
  }
}

// The place of the subprogram's O line, and the one after its M99.
pub fn Layout.bounds(self, number: Int) -> (Size, Size) {
  claim flow.bounds(@roles(), number) is some((start, end))
    and result.0 == start
    and result.1 == end

  start = @beginnings.get(number) else panic("every subprogram that's called is in the file")
  last = @blocks[start..].find_where(block => block.role is :ending)
    else panic("every subprogram has an M99")
  (start, start + last + 1)
}

// Returns the main program's size, or none if it runs to the file's end with no M2 or M30.
fn check_parts(all: [Block]) -> Size? {
  claim if succeeds and result is some(size) {
    0 < size <= all.size
      and all[size - 1].ends_program()
      and (size == all.size or all[size].role is :beginning(_))
      and every at in 0..size { all[at].role is not :beginning(_) | :ending }
  }

  claim if succeeds {
    every at, block in all {
      if block.role is :beginning(_) {
        any last in at..all.size { all[last].role is :ending }
      }
    }
  }

  var current = Part.main_program, main_size: Size? = none
  for at, block in all {
    invariant current.is_judged_later and (current == :main_program) == (main_size is none)
    invariant if main_size is some(size) {
      0 < size <= at
        and all[size - 1].ends_program()
        and if size == at { current == :between_programs } else { all[size].role is :beginning(_) }
    }

    if current.refusal(block) is some(reason) {
      // A subprogram with no M99 is refused at its own last line.
      fail all[if reason == :no_m99 { at - 1 } else { at }].problem(reason.message)
    }

    current = current.after(block)
    if current == :between_programs and main_size is none { main_size = at + 1 }
  }

  if current.refusal_at_end() is some(reason) { fail all[all.size - 1].problem(reason.message) }
  main_size
}

fn find_beginnings(all: [Block], taken: [F64]) -> Map<Int, Size> {
  claim if succeeds { are_beginnings(result, all) }

  var beginnings = Map<Int, Size>()
  for at, block in all {
    :beginning(number) = block.role else continue
    if beginnings.has(number) or taken.has(F64(number)) {
      first = all[beginnings.get(number) else 0]
      fail block.problem("O{number} is already used on line {first.line}")
    }

    beginnings[number] = at
  }

  beginnings
}

// The main program's O needn't be digits alone, and a control may well take O10. for O10.
fn main_numbers(source: [u8], first_line: Int) -> List<F64> {
  line = tokens.first_line_where(source, each => each.number == first_line)
    else panic("a block was read from that line")
  var numbers = List<F64>()
  for token in line.code(source) {
    if token is :word(word) and word.letter == 'O' {
      if word.number.of(source).to_float() is some(number) { numbers.push(number) }
    }
  }

  numbers
}
