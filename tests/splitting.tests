import random
import synonyms { Allowance, Rule, prose_words, strict, words }
import ./helpers { Outline, outline, thesaurus_of }

test "words splits at any run of whitespace, and changes nothing else" {
  expect words("  Sofa \t bed\n") == ["Sofa", "bed"]
  expect words(" ").is_empty()
}

fn separates_words(char: Char) -> Bool { char is ' ' | '\t' | '\n' | '\r' | '\u{c}' }

// U+3000 is the last of Unicode's spaces.
test "only ASCII's five spaces separate words, and every other character is kept" {
  for code in 0..=0x3000 {
    char = Char.of(u32(code)) else panic("surrogates begin at U+D800")
    text = "{char}a{char}b{char}"
    expected: List<Text> = if separates_words(char) { ["a", "b"] } else { [text] }
    expect words(text) == expected
  }
}

test "words gives back the words that a text was made from" (pieces: List<Text>) {
  expected = pieces.filter(piece => not piece.is_empty() and not piece.chars.any(separates_words))
  gap = each(" ", "\r\n", " \t ")
  expect words(expected.join(gap)) == expected
  expect words("{gap}{expected.join(gap)}{gap}") == expected
}

fn best_in_prose(
  query: Str,
  document: Str,
  allowance: Allowance = strict,
  rules: [Rule] = [Rule.two_way(["couch", "sofa"])],
) -> Outline? {
  graph = thesaurus_of(rules, listed: ["sofa bed"]).expand(prose_words(query))
  graph.find_best(prose_words(document), allowance).map(outline)
}

test "each mark at either end of a word is a token, and those inside it stay" {
  expect prose_words(`(red) sofa, 3.5 ft... "u.s."`)
    == ["(", "red", ")", "sofa", ",", "3.5", "ft", ".", ".", ".", `"`, "u.s", ".", `"`]
  expect prose_words("?!") == ["?", "!"]
  expect prose_words("Sofa,Bed: “new”") == ["Sofa,Bed", ":", "“new”"]
}

test "prose is split at a no-break space, and an empty text has no token" {
  expect prose_words("red\u{a0}sofa") == ["red", "sofa"]
  expect prose_words(each("", " \u{a0}\n")).is_empty()
}

test "words still leaves punctuation on, and so do rules" {
  expect words("sofa bed,") == ["sofa", "bed,"]
  expect Rule.one_way("st.", ["saint"]).from == [["st."]]
}

test "punctuation neither hides a listed phrase nor a match" {
  expect best_in_prose("couch", "cheap sofa bed, red") is none
  expect best_in_prose("couch", "red sofa.") == (1, 2, 1.0)
  expect best_in_prose("couch", "red\u{a0}sofa") == (1, 2, 1.0)
}

test "a full stop can be a barrier" {
  loose = Allowance.new(5, weight: 0.5, barriers: ["."])
  expect best_in_prose("red couch", "red chair. Blue sofa", loose) is none
  expect best_in_prose("red couch", "red leather sofa.", loose) == (0, 3, 0.5)
}

test "any other mark is an extra word, and a full stop bars even after an abbreviation" {
  expect best_in_prose("red couch", "red, couch") is none

  loose = Allowance.new(3, weight: 0.5, barriers: ["."])
  expect best_in_prose("red couch", "red, couch", loose) == (0, 3, 0.5)
  expect best_in_prose("red couch", "red chair! Blue sofa", loose) == (0, 5, 0.125)
  expect best_in_prose("red couch", "red 3.5 ft sofa", loose) == (0, 4, 0.25)
  expect best_in_prose("red couch", "red 3 ft. sofa", loose) is none
}

test "a rule with a mark has to be split as prose too" {
  expect best_in_prose("saint", "st. louis", rules: [Rule.one_way("saint", ["st."])]) is none
  split = Rule { from: [prose_words("saint")], to: [prose_words("st.")] }
  expect best_in_prose("saint", "st. louis", rules: [split]) == (0, 2, 1.0)
}

const marks: List<Text> = [".", ",", ";", ":", "!", "?", "(", ")", `"`]

// The 25 characters that have Unicode's White_Space property.
fn is_white_space(code: Int) -> Bool {
  code is 0x9..=0xd | 0x20 | 0x85 | 0xa0 | 0x1680 | 0x2000..=0x200a | 0x2028 | 0x2029 | 0x202f
    | 0x205f | 0x3000
}

test "every character is white space, one of the nine marks or else part of a word" {
  for code in 0..=0xffff {
    char = Char.of(u32(code)) else continue
    text = "{char}a{char}b{char}"
    expected: List<Text> = if is_white_space(code) {
      ["a", "b"]
    } else if marks.has("{char}") {
      ["{char}", "a{char}b", "{char}"]
    } else {
      [text]
    }

    expect prose_words(text) == expected
  }
}

fn few_of(edit rng: random.Rng, choices: [Text]) -> List<Text> {
  List.filled_by(rng.below(4), _ => copy choices[rng.below(choices.size)])
}

test "prose gives back the words and marks that it was made from" (seed: u64) {
  letters: List<Text> = ["a", "Z", "3", "é", "語", "🛋", "'", "-", "”", "\u{200b}"]
  spaces: List<Text> = [" ", "\n", "\u{b}", "\u{a0}", "\u{2028}", "\u{3000}"]
  var rng = random.new(seed)
  var text = few_of(edit rng, spaces).join(""), expected = List<Text>()
  for i in 0..rng.below(8) {
    if i > 0 { text.add(spaces[rng.below(spaces.size)]) }

    // Marks may be anywhere among a word's letters but first or last.
    word = few_of(edit rng, letters).join(few_of(edit rng, marks).join(""))
    tokens = few_of(edit rng, marks) + [word] + few_of(edit rng, marks)
    text.add((tokens + few_of(edit rng, spaces)).join(""))
    expected.append(tokens.filter(token => not token.is_empty()))
  }

  expect prose_words(text) == expected
}
