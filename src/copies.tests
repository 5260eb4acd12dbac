fn Finder.star(self, text: Str) -> Text {
  var marked = copy text
  for _, run in reverse @runs(text) { marked = "{marked[..run.start]}*{marked[run.end..]}" }
  marked
}

fn starred(strings: [Text], text: Str) -> Text { Finder(strings).star(text) }

test starred {
  [], "abc"                         => "abc"
  ["b"], ""                         => ""
  ["ab", "ab"], "ab abab"           => "* *"
  ["abc", "cd"], "-abcd-"           => "-*-"
  ["b", "d", "abcde"], "abcd abcde" => "a*c* *"
  ["é"], "èéê"                      => "è*ê"
}

// With only two letters, the strings often nest.
type Letter = a | b
type Word = List<Letter> where 1 <= it.size <= 6
type Words = List<Word> where it.size <= 5

fn spell(letters: [Letter]) -> Text { letters.map(letter => letter.name).join("") }

test "each run of copies is replaced, in every text of eight letters" (words: Words) {
  strings = words.map(word => spell(word))
  finder = Finder(strings)
  for number in 0..256 {
    text = number.to_radix(2, 8).replace("0", "a").replace("1", "b")
    var expected = "", covered_until = 0
    for at in 0..text.size {
      for string in strings {
        if text[at..].starts_with(string) { covered_until = max(covered_until, at + string.size) }
      }

      if at >= covered_until {
        expected.add(text[at..at + 1])
      } else if not expected.ends_with("*") {
        expected.add("*")
      }
    }

    expect finder.star(text) == expected
  }
}
