// What belongs to the layout in every format: a file's byte-order mark and its line endings.
// They're taken out before the files are compared, and put back in each trial.
import ./edition { Edition }
import ./outline

pub type Encoding { has_mark: Bool, has_returns: Bool }

const byte_order_mark: [u8; 3] = [0xef, 0xbb, 0xbf]

// Unless each file has just one kind of line ending, every line keeps its own.
pub fn of_both(working: [u8], broken: [u8], edition: Edition) -> (Encoding, Encoding) {
  takes_endings = edition.takes_out_endings and has_one_ending(working) and has_one_ending(broken)
  (Encoding.of(working, takes_endings), Encoding.of(broken, takes_endings))
}

fn Encoding.of(file: [u8], takes_endings: Bool) -> Encoding {
  Encoding {
    has_mark: file.starts_with(byte_order_mark),
    has_returns: takes_endings and file.contains("\r\n"),
  }
}

fn has_one_ending(file: [u8]) -> Bool {
  lines = outline.split_lines(file)
  lines.any(line => line.ending == "\n") != lines.any(line => line.ending == "\r\n")
}

pub fn without_mark(file: [u8]) -> [u8] { file.strip_prefix(byte_order_mark) else file }

pub fn Encoding.take_out(self, file: [u8]) -> List<u8> {
  if @has_returns { without_mark(file).replace("\r\n", "\n") } else { without_mark(file) }
}

pub fn Encoding.put_back(self, take text: List<u8>) -> List<u8> {
  ended = if @has_returns { text.replace("\n", "\r\n") } else { text }
  if @has_mark { concat([byte_order_mark, ended]) } else { ended }
}
