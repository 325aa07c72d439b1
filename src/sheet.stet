// Reads a CSV file just as a spreadsheet exports it, whatever its separator and blank rows.
import csv

// Why a CSV file is refused, in words for the user.
pub data Invalid { message: Text }

Invalid is Shown {
  fn text(self) -> Text { @message }
}

// A file whose header has been read. The names of its columns are trimmed, and in lower case.
pub type Sheet { pub readonly separator: csv.Separator, reader: csv.Reader }

pub fn Sheet.new(text: Str) -> Sheet {
  separator = csv.guess_separator(text)
  {
    var reader = csv.named_reader(text, separator)
    reader.rename_columns(name => name.trim().lower_ascii())
    Sheet { separator, reader }
  } catch e {
    fail Invalid { message: "{e}" }
  }
}

pub fn Sheet.columns(self) -> [Text] { @reader.names }

pub fn Sheet.header_line(self) -> Int { @reader.line }

// Decodes each row that isn't blank, and returns it with its line number.
pub fn Sheet.rows<T: Owned>(
  take self,
  decode: fn(csv.Reader) -> T fails csv.RecordError | Invalid,
) -> List<(Int, T)> {
  var rows = List<(Int, T)>()
  {
    while @reader.next() {
      if @reader.row.all(cell => cell.is_blank()) { continue }
      rows.push((@reader.line, decode(@reader)))
    }
  } catch e {
    fail Invalid { message: "{e}" }
  }

  rows
}
