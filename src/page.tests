// Returns a page whose second line has these fields besides the usual ones.
fn page_with(fields: Str) -> Text {
  usual = `"recording":"A","amount":1,"currency":"EUR"`
  `{"period":"2026-Q1","page":1,"pages":1,"lines":[{` + usual + "\},\{{usual},{fields}\}]\}"
}

fn details_in(fields: Str) -> Text {
  page = Page.read(page_with(fields), ["details", "store"]) catch e { return "{e}" }
  page.lines[1].details.map(detail => "{detail.name}={detail.value}").join(",")
}

test details_in {
  `"store":"Spotify","details":"x"` => "details=x,store=Spotify"
  `"store":null`                    => "details=,store="
  `"Store":"Spotify"`               => "details=,store="
  `"st\u006fre":"\u00e9"`           => "details=,store=é"
  `"store":7`                       => `lines[1]: "store": must be a string`
  `"store":false`                   => `lines[1]: "store": must be a string`
  `"store":["a"]`                   => `lines[1]: "store": must be a string`
  `"store":{}`                      => `lines[1]: "store": must be a string`
  `"store":"a","store":"b"`         => `lines[1]: "store": appears twice`
}

test "a field that isn't named is ignored, whatever it holds" {
  other = each(`7`, `1,"x":2`, `{"store":1,"store":2}`, "[".repeat(300) + "]".repeat(300))
  expect details_in(`"store":"a","x":` + other) == "details=,store=a"
}

test "a field called details is ignored unless it's named" {
  body = page_with(`"details":[{"name":"a","value":"b"}]`)
  expect Page.read(body, []).lines[1].details.is_empty()
}
