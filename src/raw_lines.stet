// Says where a file's lines begin and end, for logs, uploads and saved summaries alike.

pub const byte_order_mark = "\u{feff}"

// Spaces, and what a paged export, a DOS file or a power cut leaves: a form feed, Ctrl-Z or NUL.
const invisible = ascii_set(" \t\u{c}\u{1a}\0")

pub fn split(contents: [u8]) -> List<[u8]> {
  claim result == texts_of(contents)

  contents.split('\n').map(line => trim_invisible_start(line))
}

pub fn trim_invisible_start(line: [u8]) -> [u8] {
  claim result == from_first_visible(line)

  var rest = line
  loop {
    invariant from_first_visible(rest) == from_first_visible(line)
    decreases rest.size

    if rest.first() is some(byte) and invisible.has(byte) {
      rest = rest[1..]
    } else {
      rest = rest.strip_prefix(byte_order_mark) else return rest
    }
  }
}

// A file's lines, without their line feeds or the invisible characters that they begin with.
pub spec fn texts_of(contents: [u8]) -> [List<u8>] {
  contents.parts('\n').map(line => from_first_visible(line))
}

spec fn from_first_visible(line: [u8]) -> List<u8> {
  if line.starts_with([0xef, 0xbb, 0xbf]) { return from_first_visible(line[3..]) }
  if line.first() is some(' ' | '\t' | 0x0c | 0x1a | 0) {
    from_first_visible(line[1..])
  } else {
    line
  }
}
