// The fields, such as a store and a territory, that tell one recording's lines apart.
import json
import ./spelling { trim_invisible }

pub data Detail { name: Text, value: Text }

Detail is Ordered

pub type Names = List<Text>
  where Set.of(it).size == it.size, "can't have a name twice",
    it.all(name => not trim_invisible(name).is_empty()), "can't have a blank name",
    not (it.has("recording") or it.has("amount") or it.has("currency")),
    "can't name recording, amount or currency"

pub fn trimmed(sent: [Detail]) -> List<Detail> {
  sent.map(detail => Detail { name: detail.name, value: trim_invisible(detail.value) })
}

pub data Unreadable { reason: Text }

pub Unreadable is Shown {
  fn text(self) -> Text { @reason }
}

// Returns a line's value for each of `names`, as it was sent. One that's absent or null is blank.
pub fn read(line: json.RawJson, names: [Text]) -> List<Detail> {
  // Other fields are ignored, however deep they are, and even if they're repeated.
  options = json.Options { allow_duplicates: true, keep_deeper_raw: true }
  {
    fields = json.parse_with(line.text(), options)
    names.map(name => {
      if fields.root().entries().filter(field => field.name == name).size > 1 {
        fail Unreadable { reason: "{json.quote(name)}: appears twice" }
      }

      Detail { name, value: fields.at(name).opt_text() else "" }
    })
  } catch json.Error(e) {
    fail Unreadable { reason: "{e}" }
  }
}
