// Works out a program's tool and offset numbers on the target machine. An offset belongs to just
// one cutter, so its number says whose it is, in whatever order the lines run.
import ./blocks { Block, ToolWord }
import ./cutters { Cutter, Number }
import ./matching { Choices, Match, cuts_like, follows_choices, is_one_to_one }
import ./tool_list { ToolList }

// The blocks have their new numbers, and the positions of the old digits.
pub data Plan { matches: Map<Int, Match>, blocks: List<Block> }

// An empty spindle stays empty, and a cutter is replaced by one that can do its work.
pub spec fn is_replaced_well(was: Int, now: Int, from: ToolList, to: ToolList) -> Bool {
  if was == 0 { return now == 0 }
  from.cutters.get(was) is some(original)
    and to.cutters.get(now) is some(new)
    and cuts_like(new, original)
}

pub spec fn are_good_matches(matches: Map<Int, Match>, from: ToolList, to: ToolList) -> Bool {
  is_one_to_one(matches) and every tool, pair in matches {
    from.cutters.get(tool) == pair.from
      and to.cutters.get(pair.to.tool) == pair.to
      and cuts_like(pair.to, pair.from)
  }
}

pub spec fn number_of(cutter: Cutter, letter: u8) -> Int {
  match letter {
    'T' => cutter.tool
    'H' => cutter.length_offset
    else => cutter.radius_offset
  }
}

// A cutter's T, H or D becomes that of its replacement, and 0 stays.
pub spec fn is_new_number(letter: u8, was: Int, now: Int, matches: Map<Int, Match>) -> Bool {
  if was == 0 { return now == 0 }
  any _, pair in matches {
    number_of(pair.from, letter) == was and number_of(pair.to, letter) == now
  }
}

pub spec fn is_tool_word_renumbered(
  letter: u8,
  was: ToolWord?,
  now: ToolWord?,
  matches: Map<Int, Match>,
) -> Bool {
  before = was else return now is none
  now is some(after)
    and after.digits == before.digits
    and is_new_number(letter, before.number, after.number, matches)
}

pub spec fn is_block_renumbered(was: Block, now: Block, matches: Map<Int, Match>) -> Bool {
  is_tool_word_renumbered('T', was.tool, now.tool, matches)
    and is_tool_word_renumbered('H', was.length_offset, now.length_offset, matches)
    and is_tool_word_renumbered('D', was.radius_offset, now.radius_offset, matches)
}

// The blocks have been checked against `from`, so every offset belongs to a cutter that they fetch.
pub fn plan(blocks: [Block], from: ToolList, to: ToolList, choices: Choices = Map()) -> Plan {
  claim if succeeds {
    are_good_matches(result.matches, from, to) and follows_choices(result.matches, choices)
  }

  claim if succeeds {
    result.blocks.size == blocks.size and every at, block in blocks {
      is_block_renumbered(block, result.blocks[at], result.matches)
    }
  }

  matches = match_fetched_tools(blocks, from, to, choices)
  numbers = lookup_table(matches)
  renumbered = blocks.map(block => Block {
    ..block,
    tool: renumber('T', block.tool, numbers),
    length_offset: renumber('H', block.length_offset, numbers),
    radius_offset: renumber('D', block.radius_offset, numbers),
  })

  Plan { matches, blocks: renumbered }
}

fn match_fetched_tools(
  blocks: [Block],
  from: ToolList,
  to: ToolList,
  choices: Choices,
) -> Map<Int, Match> {
  claim if succeeds {
    are_good_matches(result, from, to) and follows_choices(result, choices)
  }

  fetched = Set.of(blocks.filter_map(block => block.tool?.number))
  needed = from.cutters.values().filter(cutter => fetched.has(cutter.tool))
  matching.match_cutters(needed, to.cutters.values(), choices)
}

// Each new number, by its letter and the old one.
type LookupTable = Map<(u8, Int), Number>

fn lookup_table(matches: Map<Int, Match>) -> LookupTable {
  claim every (letter, was), now in result { is_new_number(letter, was, now, matches) }

  var numbers: LookupTable = Map()
  for _, pair in matches {
    numbers[('T', pair.from.tool)] = pair.to.tool
    numbers[('H', pair.from.length_offset)] = pair.to.length_offset
    numbers[('D', pair.from.radius_offset)] = pair.to.radius_offset
  }

  numbers
}

fn renumber(letter: u8, word: ToolWord?, numbers: LookupTable) -> ToolWord? {
  was = try word
  if was.number == 0 { return was }
  number =
    numbers.get((letter, was.number)) else panic("every tool that's fetched has been matched")
  ToolWord { number, digits: was.digits }
}
