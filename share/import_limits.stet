// How large an imported file may be.
pub const max_rows = 2_000
pub const max_bytes = 500 * 1_024
pub const too_large = "That file is over 500 KB. Split it, and import each part."

// How a file was saved, before the page made text of it. One that's pasted counts as UTF-8.
pub type Encoding = utf8 | windows_1252

pub fn size_as_saved(file: Str, encoding: Encoding) -> Int {
  match encoding {
    :utf8 => file.size
    :windows_1252 => file.char_count()
  }
}
