import ./fixtures { one_fix }

test "a study reads back as it was written" { expect parse(json.encode(one_fix())) == one_fix() }

test "text that isn't a sound study is refused" {
  text = json.encode(one_fix())
  expect parse("") is none
  expect parse(text.replace(`"fix":1`, `"fix":9`)) is none
  expect parse(text.replace(`"id":2`, `"id":1`)) is none
  expect parse(text.replace(`"letter":"b"`, `"letter":"a"`)) is none
  expect parse(text.replace(`"download":100`, `"download":0`)) is none
}
