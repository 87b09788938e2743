test next_name {
  []                                    => "0001.txt"
  ["0000.txt"]                          => "0001.txt"
  ["0007.txt", "0002.txt"]              => "0008.txt"
  ["0002.txt", "9999.txt", "notes.txt"] => "10000.txt"
  ["10000.txt", "9999.txt"]             => "10001.txt"
  ["000012.txt", "0011.txt"]            => "0013.txt"
  ["99999999999999999999.txt"]          => "100000000000000000000.txt"
}

test "a file with another name is ignored" {
  name = each(
    "999.txt",
    ".txt",
    "0009",
    "0009.TXT",
    "0009.txt.bak",
    "0009.txt.txt",
    ".0009.txt",
    "0009 copy.txt",
    " 0009.txt",
    "+0009.txt",
    "-0009.txt",
    "1_000.txt",
    "0x09.txt",
    "٠٠٠٩.txt",
  )
  expect next_name(["0002.txt", name]) == "0003.txt"
}

test "a new copy's number is one more than the highest, in any order" (numbers: List<u32>) {
  names = numbers.map(number => "{Int(number).zero_pad(4)}.txt")
  expect next_name(names) == "{(Int(numbers.max() else 0) + 1).zero_pad(4)}.txt"
}
