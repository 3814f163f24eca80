import browser
import ../lists/parts_csv { write_parts }
import ../rules/part { Part }

// Excel needs the byte-order mark to read the file as UTF-8.
pub fn download_parts(parts: [Part], name: Str) {
  Files.download(File(["\u{feff}{write_parts(parts)}"], name))
}
