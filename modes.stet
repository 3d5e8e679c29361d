// Reads the first column of a Unix listing, such as drwxr-xr-x.

import ./entries { Kind }

// A wide link count may run into the mode, with no space between them.
pub data Mode { kind: Kind, permissions: Int, link_count: Str }

// These follow the permissions of a file that has an access list or extended attributes.
const markers = ascii_set("+@.")

pub fn read_mode(word: Str) -> Mode? {
  claim if result is some(mode) {
    word.size >= 10
      and (mode.kind == :link) == (word.bytes[0] == 'l')
      and not word.bytes[0].is_digit()
  }

  letters = (try word.slice(0, 10)).bytes
  link_count = (try word.slice(10, word.size)).trim_start_chars(markers)
  if not link_count.bytes.all(byte => byte.is_digit()) { return none }
  user = try read_triple(letters[1], letters[2], letters[3], 's')
  group = try read_triple(letters[4], letters[5], letters[6], 's')
  others = try read_triple(letters[7], letters[8], letters[9], 't')
  special = user.special * 4 + group.special * 2 + others.special
  permissions = special * 0o1000 + user.access * 0o100 + group.access * 0o10 + others.access
  Mode { kind: try kind_of(letters[0]), permissions, link_count }
}

table kind_of(letter: u8) -> Kind? {
  '-'        => :file
  'd'        => :directory
  'l'        => :link
  'b'        => :block_device
  'c'        => :char_device
  'p'        => :pipe
  's'        => :socket
  'D' or 'w' => :other  // a Solaris door or a BSD whiteout
  else       => none
}

data Triple { access: Int, special: Int } where 0 <= access <= 7 and 0 <= special <= 1

// `special` is the letter that shows the set-ID or sticky bit in place of an x. It's a capital if
// there's no x under it.
fn read_triple(reads: u8, writes: u8, runs: u8, special: u8) -> Triple? {
  is_special = runs.lower_ascii() == special
  if reads is not 'r' | '-' or writes is not 'w' | '-' { return none }
  if runs is not 'x' | '-' and not is_special { return none }
  access = bit(reads == 'r') * 4 + bit(writes == 'w') * 2 + bit(runs == 'x' or runs == special)
  Triple { access, special: bit(is_special) }
}

fn bit(is_set: Bool) -> Int {
  if is_set { 1 } else { 0 }
}
