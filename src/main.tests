// The whole command: its options, bad input and lost output. Each of its other subjects has a
// main_*.tests file.
import server/scenarios { start_command }
import ./command {
  csv_with, desk_json, one_hour, refused, run_on, run_plan, small_day, small_desk, small_shift,
  volumes_csv,
}

// Only this file can name `main`, so command.tests gets its machines from here.
pub fn with_files(files: [(Str, [u8])], scene: fn()) {
  scenarios.run(main, autostart: false, files: files, scene)
}

test "an option that takes a value is refused if it's given twice" with scenarios {
  (option, first, other) = each(
    ("--keep", "early", "late"),
    ("--max-people", "1", "5"),
    ("--backlog", "0", "3"),
    ("--max-backlog", "0", "9"),
    ("--no-breaks", "10:00-11:00", "14:00-15:00"),
  )
  arguments =
    "{option}{each(" ", "=")}{first} day desk {option}{each(" ", "=")}{each(other, first)}"
  rows = volumes_csv([small_day()])
  kept = "start,length\n09:00,1:30\n"
  expect run_on([("day", rows), ("desk", small_desk()), ("early", kept), ("late", kept)], arguments)
    == refused("{option} was given twice (see --help)")
}

test "a flag may be given twice, since nothing is lost" with scenarios {
  kept = "start,length\n09:00,1:30\n"
  once = "--keep-only --csv"
  expect run_plan([small_day()], small_desk(), "{once} {once}", kept)
    == run_plan([small_day()], small_desk(), once, kept)
}

test "bad input is refused with its file's name, and nothing is planned" with scenarios {
  expect run_on([("desk", small_desk())], "nowhere desk")
    == refused("nowhere: no such file or folder")
  gap = "time,calls,tickets\n09:00,20,2\n11:00,5,1\n10:00,10,4\n"
  expect run_on([("gap", gap), ("desk", small_desk())], "gap desk")
    == refused("gap: line 3: expected 09:30, as a day has a row for each half hour")
  rows = volumes_csv([small_day()])
  perfect = desk_json([small_shift()], percent: 100.0)
  expect run_on([("day", rows), ("perfect", perfect)], "day perfect")
    == refused(`perfect: "answer_percent": must be at least 1 and below 100: write 80 for 80%`)
  expect run_on([("day", rows)], "day").exit_code == 2
}

test "a missing half hour is refused, and isn't taken for a quiet one" with scenarios {
  rows = "time,calls,tickets\n09:00,1,0\n10:00,3,0\n"
  expect run_on([("day", rows), ("desk", desk_json([one_hour()]))], "day desk")
    == refused("day: line 3: expected 09:30, as a day has a row for each half hour")
}

test "between bars, 1.500 calls need just one person" with scenarios {
  rows = "time|calls|tickets\n09:00|1.500|0\n09:30|1|0\n"
  expect run_on([("day", rows), ("desk", desk_json([one_hour()]))], "day desk --csv")
    == csv_with(0, ",09:00,1:00,1,,\n")
}

test "a target of 0.8 is refused, since it means 80% in a spreadsheet" with scenarios {
  expect run_plan([small_day()], desk_json([small_shift()], percent: 0.8))
    == refused(`desk: "answer_percent": must be at least 1 and below 100: write 80 for 80%`)
}

// Changes one byte of an input, or cuts the input short there.
fn damaged(text: Str, position: u16, new_byte: u8?) -> List<u8> {
  var bytes = copy text.bytes
  index = Int(position) % bytes.size
  if new_byte is some(byte) { bytes[index] = byte } else { bytes.truncate(index) }
  bytes
}

test "damaged input is planned or refused" (position: u16, new_byte: u8?) with scenarios {
  (rows, settings) = (volumes_csv([small_day()]), small_desk())
  kept = "day,start,length,people,kind,breaks\n,09:00,1:30,2,1,09:35-09:50\n,09:00,1:30,,,\n"
  bad_day = damaged(rows, position, new_byte)
  bad_desk = damaged(settings, position, new_byte)
  bad_kept = damaged(kept, position, new_byte)
  runs = [
    run_on([("day", bad_day), ("desk", settings)], "day desk"),
    run_on([("day", rows), ("desk", bad_desk)], "day desk"),
    run_on([("day", rows), ("desk", settings), ("kept", bad_kept)], "day desk --keep kept"),
  ]
  for run in runs {
    expect run.exit_code <= 2 and run.stdout.is_empty() == (run.exit_code == 2)
  }
}

test "a reader that goes away ends the tool with 141" with scenarios {
  with_files([("day", volumes_csv([small_day()])), ("desk", small_desk())], () => {
    process = start_command("day desk")
    process.close_output()
    expect process.wait_for_exit(1m) == 141
  })
}
