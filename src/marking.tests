fn solution(words: Str) -> Solution { Solution { words: words.words().map(word => Word(word)) } }
fn marks(words: Str, typed: Str) -> Int { solution(words).marks(Word(typed)) }

test "each whole letter in its place earns a mark" {
  expect marks("பொங்கல்", "பொங்கல்") == 4
  expect marks("பொங்கல்", "ப\u{bc6}\u{bbe}ங்கல்") == 4
  expect marks("பொங்கல்", "பொங்") == 2
  expect marks("பொங்கல்", "பொகல்") == 1
  expect marks("பொங்கல்", "") == 0
}

test "a letter with another vowel sign, half of one or none earns nothing" {
  expect marks("கொடி", each("கோடி", "கெடி", "காடி", "கடி", "க்டி")) == 1
}

test "a right answer keeps its marks when it has a character that can't be seen" {
  expect marks("கடல்", each("கடல்\u{fffc}", "\u{2800}கடல்", "க\u{fff9}டல்")) == 3
}

test "extra letters cost full marks" {
  expect marks("கடல்", "கடல்கள்") == 2
  expect marks("பூ", "பூனை") == 0
}

test "every spelling is worth the same as the printed one" {
  expect marks("ஐயா அய்யா", each("ஐயா", "அய்யா")) == 2
  expect marks("அய்யா ஐயா", each("ஐயா", "அய்யா")) == 3
  expect marks("ஐயா அய்யா", "அய்யோ") == 1
}

test "a wrong answer is marked against one word, and not a mixture" {
  expect marks("சந்திரன் வெண்ணிலவு", "வெண்ணிலவே") == 4
  expect marks("சந்திரன் வெண்ணிலவு", "வெண்திரன்") == 3
}

test "a withdrawn clue earns nothing, whatever was written" {
  clues = [
    Clue { label: "1", ruling: :withdrawn },
    Clue { label: "2", ruling: :stands(solution("கடல்")) },
  ]
  expect score(clues, [Word(each("", "மலை", "கடல்")), Word("கடல்")]) == 3
  expect clues.sum(clue => clue.full_marks()) == 3
}
