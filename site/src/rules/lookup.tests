const sentence = "한화 생명 have won 4 straight games on Frost Gate."
const names: List<Text> = ["한화 생명", "Frost Gate"]

test "a sentence is found by a name, by part of one, or by a phrase that has one" {
  typed =
    each("한화생명", "화생", "FROSTGATE", "한화생명 have won", "on frostgate", " 4 straight ", "")
  expect finds_sentence(typed, sentence, names)
}

test "a sentence isn't found by letters that only run across its words" {
  typed = each("Son", "won4", "생명Frost", "한화생명 have lost", "Yaks")
  expect not finds_sentence(typed, sentence, names)
}

test "whatever is in a sentence finds it" (before: Text, typed: Text, after: Text) {
  expect finds_sentence(typed, "{before} {typed} {after}", [])
}
