// Says where a file's lines begin and end, for logs, uploads and saved summaries alike.

pub const byte_order_mark = "\u{feff}"

const line_breaks = ascii_set("\r\n")

// Spaces, and what a paged export, a DOS file or a power cut leaves: a form feed, Ctrl-Z or NUL.
const invisible = ascii_set(" \t\u{c}\u{1a}\0")

pub fn split_lines(contents: [u8]) -> List<[u8]> {
  claim result == lines_of(contents)

  var lines = List<[u8]>(), rest = contents
  loop {
    invariant lines + lines_of(rest) == lines_of(contents)
    decreases rest.size

    end = rest.find_in_or_end(line_breaks)
    lines.push(trim_invisible_start(rest[..end]))
    if end == rest.size { return lines }
    rest = rest[end..].strip_prefix("\r\n") else rest[end + 1..]
  }
}

pub fn trim_invisible_start(line: [u8]) -> [u8] {
  claim result == from_first_visible(line)

  var rest = line
  loop {
    decreases rest.size

    if rest.first() is some(byte) and invisible.has(byte) {
      rest = rest[1..]
    } else {
      rest = rest.strip_prefix(byte_order_mark) else return rest
    }
  }
}

// A file's lines, without the invisible characters that they begin with, or the CR, LF or CR LF
// that they end with.
pub spec fn lines_of(contents: [u8]) -> [List<u8>] {
  require contents.size <= Size.max_items()  // No list can hold more.
  decreases contents.size
  claim result.size > 0
  claim every line in result { line.size <= contents.size }

  end = contents.find_in_or_end(line_breaks)
  first = from_first_visible(contents[..end])
  if end == contents.size { return [first] }
  [first] + lines_of(contents[end + if contents[end..].starts_with("\r\n") { 2 } else { 1 }..])
}

spec fn from_first_visible(line: [u8]) -> List<u8> {
  claim result.size <= line.size

  if line.starts_with([0xef, 0xbb, 0xbf]) { return from_first_visible(line[3..]) }
  if line.first() is some(' ' | '\t' | 0x0c | 0x1a | 0) {
    from_first_visible(line[1..])
  } else {
    line
  }
}
