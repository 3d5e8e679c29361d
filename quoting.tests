test "each kind of piece stands for its bytes" {
  cases: List<(Str, Str)> = [
    (`a$é*$`, `a$é*$`),
    (`"it's"`, "it's"),
    (`'it'\''s $5'`, "it's $5"),
    (`'b\s'`, `b\s`),
    (`"b\s\"`, `b\s\`),
    (`'"'$"a"`, `"$a`),
    (`'$''\n'`, `$\n`),
    (`' lead'`, " lead"),
    (`''$'\303\251'`, "é"),
    (`$'\303'$'\251'`, "é"),
    (`'x'$'\n''y'`, "x\ny"),
    (`$'\a\b\t\n\v\f\r'`, "\u{7}\u{8}\t\n\u{b}\u{c}\r"),
    (`$'a "\0611'`, `a "11`),
  ]

  for (word, name) in cases { expect unquote(word) == name }
}

test "an open quote is refused" {
  expect unquote(each(`'open`, `"open`, `$'open`, `a'`, `"a'`, `$'a\'`, `'a''`)) is none
}

test "any other escape is refused" {
  expect unquote(each(`a\ b`, `a\`, `\\`, `\"`, `\n`)) is none
  escape = each("q", "e", `\`, `'`, `"`, "x41", "1", "12", "128", "400", "+12", "N")
  expect unquote("$'\\{escape}'") is none
}

test "a space outside quotes ends the word" {
  expect unquote(each("a b", "a ", " a", "'a' 'b'")) is none
  expect read_word(`'a b'c d`) is some((word, rest)) and word == "a bc" and rest == " d".bytes
}

test "a word that can't be a name is refused" {
  expect unquote(each("", `''`, `""$''`, `$'\000'`, "a\u{0}", `'bad'$'\377'`, `$'\303'`)) is none
}
