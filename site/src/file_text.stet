// A file of sales, as the page holds it and sends it.
import ../../share/import_limits { Encoding, max_bytes, size_as_saved }
import ./windows_text

// The server needs the encoding to measure the text as it was saved.
pub data FileText { text: Text, encoding: Encoding = :utf8 }

pub fn decode(bytes: [u8]) -> FileText {
  match bytes.utf8() {
    some(text) => FileText { text }
    none => FileText { text: windows_text.decode(bytes), encoding: :windows_1252 }
  }
}

pub fn FileText.is_too_large(self) -> Bool { size_as_saved(@text, @encoding) > max_bytes }

// Windows-1252 is only a guess, for a file that isn't UTF-8.
pub fn FileText.warning(self) -> Text {
  if @encoding is :utf8 { return "" }
  "That file was read as Western European. If its accents are wrong, save it as “CSV UTF-8”."
}
