// Which machine a program is labeled for, for claims to use.
import ./reading { comments_of, is_blank }

// The program has one setup comment, which names this machine and no other.
pub spec fn is_labeled_for(text: [u8], machine: [u8]) -> Bool {
  label_of(text) is some(name) and name.equals_no_case_ascii(machine)
}

pub spec fn label_of(text: [u8]) -> [u8]? {
  comments = setup_comments(text)
  if comments.size == 1 { machine_in(comments[0]) } else { none }
}

pub spec fn setup_comments(text: [u8]) -> [[u8]] { comments_of(text).filter(is_setup_comment) }

// A word before MACHINE, such as OLD or BACKUP, may make it some other machine.
pub spec fn is_setup_comment(comment: [u8]) -> Bool {
  start = comment.find_where(byte => not byte.is_space()) else comment.size
  begins_with(comment[start..], "SETUP")
    and key_position(comment, "MACHINE") is some(field)
    and every at in start + "SETUP".size..field { not may_be_letter(comment[at]) }
}

pub spec fn may_be_letter(byte: u8) -> Bool { byte is 'A'..='Z' | 'a'..='z' | 128..=255 }

pub spec fn machine_in(comment: [u8]) -> [u8]? {
  value = try after_key(comment, "MACHINE")
  end = value.find_where(separates_words) else value.size
  if end > 0 and after_key(value[end..], "MACHINE") is none { value[..end] } else { none }
}

// Whatever its form, the comment may be saying that the program is for this machine.
pub spec fn may_be_label_for(comment: [u8], machine: [u8]) -> Bool {
  after_key(comment, "MACHINE") is not none or names(comment, machine)
}

pub spec fn names(comment: [u8], machine: [u8]) -> Bool {
  any at in 0..comment.size {
    begins_with(comment[at..], machine)
      and not is_letter_or_digit(comment.get(at - 1))
      and not is_letter_or_digit(comment.get(at + machine.size))
  }
}

pub spec fn is_letter_or_digit(byte: u8?) -> Bool {
  byte is some('A'..='Z' | 'a'..='z' | '0'..='9')
}

// A name is a whole word, whether or not a tool list could have it: VF2#2 isn't VF2.
pub spec fn separates_words(byte: u8) -> Bool { is_blank(byte) or byte is ',' | ':' | ';' }

// A field is `KEY=` or `KEY:`, in either case, and may have blanks by the sign. If the text begins
// with one, this is all that follows it.
pub spec fn after_field(text: [u8], key: [u8]) -> [u8]? {
  if not begins_with(text, key) { return none }
  rest = after_blanks(text[key.size..])
  if rest.first() is some('=' | ':') { after_blanks(rest[1..]) } else { none }
}

// Where the first field with this key begins.
pub spec fn key_position(text: [u8], key: [u8]) -> Int? {
  claim if result is some(at) { 0 <= at < text.size }

  if text.is_empty() { return none }
  if after_field(text, key) is not none { return 0 }
  1 + try key_position(text[1..], key)
}

// All that follows that field.
pub spec fn after_key(text: [u8], key: [u8]) -> [u8]? {
  at = try key_position(text, key)
  after_field(text[at..], key)
}

pub spec fn begins_with(text: [u8], key: [u8]) -> Bool {
  text.size >= key.size and text[..key.size].equals_no_case_ascii(key)
}

pub spec fn after_blanks(text: [u8]) -> [u8] {
  text[text.find_where(byte => not is_blank(byte)) else text.size..]
}
