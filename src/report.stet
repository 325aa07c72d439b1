// Writes the report that the manager reads.
import unicode
import ./desk { Desk }
import ./volumes { Day }

pub fn needs(desk: Desk, day: Day) -> Text {
  var rows: List<List<Text>> = [["Time", "Need"]]
  for index, period in day.periods {
    rows.push([day.time(index * 30), "{desk.people_needed(period)}"])
  }

  unicode.format_table(rows, [:left, :right])
}
