test canonical_recording {
  "GBAAA2600001"      => "GBAAA2600001"
  " gb-a1a-26-00001 " => "GBA1A2600001"
  "track-7a "         => "track-7a"
  "gb-aaa-26-0001"    => "gb-aaa-26-0001"
  "é-aaa-26-00001"    => "é-aaa-26-00001"
}

test "a code that isn't an ISRC is never changed into another" {
  code = each("GBAAA260000", "GBAAA26000011", "1BAAA2600001", "GB_AA2600001", "GBAAA2A00001")
  expect canonical_recording(code.lower_ascii()) == code.lower_ascii()
}

const isrc_spellings: List<Text> = [
  "gbaaa2600001", "gb-aaa2600001", "gbaaa-2600001", "gbaaa26-00001",
  "gb-aaa-2600001", "gb-aaa26-00001", "gbaaa-26-00001", "gb-aaa-26-00001",
]

test "wherever hyphens are put, only an ISRC's own spellings match another code" {
  (plain, hyphen) = ("gbaaa2600001", each("-", "--", "\u{2010}"))
  for places in 0..1 << 13 {
    var code = ""
    for at in 0..=plain.size {
      if ((places >> at) & 1) == 1 { code.add(hyphen) }
      code.add(plain[at..].first_bytes(1))
    }

    expect canonical_recording(code) == if isrc_spellings.has(code) { "GBAAA2600001" } else { code }
  }
}

test "nothing that can't be seen around a code makes it another recording" {
  for number in 0..=0x10_ffff {
    character = Char.of(u32(number)) else continue
    if not ("{character}".is_blank() or unicode.is_default_ignorable(character)) { continue }

    expect canonical_recording("{character} gb-aaa-26-00001 {character}") == "GBAAA2600001"
    expect canonical_recording("{character}my{character}id{character}") == "my{character}id"
  }
}

test "a code that's remembered keeps its spelling when it's loaded" (code: Text) {
  remembered = canonical_recording(code)
  expect canonical_recording(remembered) == remembered
}
