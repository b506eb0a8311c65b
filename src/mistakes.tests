import ./samples { sample_contest }

test "a wrong answer's encodings are counted together, once for each person" {
  entries = ["a கடி", "a கடி", "b கோடி", "c க\u{bc7}\u{bbe}டி", "c கொடி", "d -", "e -", "e கொடி"]
  expect by_clue(sample_contest("கொடி", entries)) == [
    ClueMistakes {
      label: "1",
      answer: "கொடி",
      fooled: 3,
      blank: 1,
      wrong_answers: [
        WrongAnswer { word: Word("கோடி"), text: "கோடி", people: 2 },
        WrongAnswer { word: Word("கடி"), text: "கடி", people: 1 },
      ],
    },
  ]
}

test "the hardest clue is first, and withdrawn clues and extra entries fool nobody" {
  entries = ["a கடல் பூ மழை", "a கடல் பூ மலை", "a கடன் பூ மலை"]
  found = by_clue(sample_contest("கடல் - மலை", entries))
  expect found.map(clue => "{clue.label} fooled {clue.fooled}") == ["3 fooled 1", "1 fooled 0"]
}
