// Two machines for the tests. The same numbers mean different cutters on each, so a number that's
// left alone or is changed twice shows.
import ./blocks { Block }
import ./layout
import ./remap
import ./tool_list { ToolList }

pub const old_csv = """
  machine,OLD
  units,mm
  tool,length_offset,radius_offset,shape,diameter,reach
  1,1,21,flat,10,30
  2,2,22,ball,6,25
  3,3,23,drill 118,5,40
  4,4,24,flat,10,30
  5,5,25,tap 1,6,20
  6,6,26,flat,10,35
  """

pub const new_csv = """
  machine,NEW
  units,mm
  tool,length_offset,radius_offset,shape,diameter,reach
  1,31,1,ball,6,25
  2,32,2,flat,10,32
  3,33,3,drill 118,5,39
  12,42,12,drill 118,5,50
  14,104,14,flat,10,45
  """

pub fn old_mill() -> ToolList { tool_list.read(old_csv) }
pub fn new_mill() -> ToolList { tool_list.read(new_csv) }

// Here and below, a | stands for a line break.
pub fn blocks_of(lines: Str) -> List<Block> { layout.read_all(lines.replace("|", "\n")) }

// The program, remapped from the old machine to the new one.
pub fn remapped(lines: Str) -> Text {
  :remapped(done) = remap.remap(lines.replace("|", "\n"), old_mill(), new_mill())
    else panic("the program was left alone")
  done.program.utf8_lossy().replace("\n", "|")
}
