// Keeps a copy of each report, in a folder of numbered files.
import big { Nat }
import io

const min_digits = 4

// The copy is on the disk when this returns, and no crash leaves part of it under its name.
pub fn keep(folder: Path, report: Str) {
  claim if succeeds {
    any io.save_new(_, kept, _) returned _ { kept == report.bytes }
  }

  // No file that's already there is changed or deleted.
  claim never uses files except [io.make_folders, io.list_names, io.save_new]

  io.make_folders(folder)  // It may have been deleted while this run was waiting.
  io.save_new("{folder}/{next_name(io.list_names(folder))}", report)
}

fn next_name(names: [Text]) -> Text {
  var highest = Nat.zero()
  for name in names {
    if number_in(name) is some(number) and number.compare(highest) > 0 { highest = number }
  }

  "{highest.add(Nat.from_u64(1)).decimal().pad_start(min_digits, '0')}.txt"
}

// Returns none if this isn't a copy's name. A name can have more digits than an Int holds.
fn number_in(name: Str) -> Nat? {
  digits = try name.strip_suffix(".txt")
  if digits.size < min_digits { return none }
  Nat.parse_decimal(digits)
}
