import random
import ./samples { accept }

fn pairs_in(text: Str) -> List<(Text, Text)> { accept(text).lookalikes }

fn are_alike(one: Str, other: Str) -> Bool {
  not pairs_in("X, S, D\nS, {one}, M1\nD, {other}, M2").is_empty()
}

test are_alike {
  "A7", "A007"                      => true
  "Tag 0", "Tag 00"                 => true
  "Duke [AI]", "Duke (sold (2020))" => true
  "Big (old) Sky", "Big Sky"        => true
  "Éclair 07 (AI)", "Eclair 7"      => true
  "Big Timber 12", "big timbre 12"  => true
  "Étoile", "Étoiles"               => true
  "Звезда", "Звзеда"                => true
  "Domino 12", "Domino 13"          => false
  "104A", "104B"                    => false
  "Domino1", "Domina1"              => false
  "Ranger", "Danger"                => false
  "Ranger", "Arnger"                => false
  "Duke", "Dukes"                   => false
  "Réné", "Rémé"                    => false
  "Big Timber", "Bog Timber"        => false
  "Chief Domino", "Cheif Dominoe"   => false
  "Cheif", "Chief (AI)"             => false
  "107", "17"                       => false
  "70", "7"                         => false
  "Tag 0", "Tag"                    => false
  "12-01", "121"                    => false
  "(Duke)", "(Max)"                 => false
  "Duke (AI", "Duke"                => false
}

test "only spacing and punctuation count between a sire and a dam" {
  (sire, dam) = each(("Mario", "Maria"), ("7", "007"), ("Rene", "René"), ("Red", "Red (cow)"))
  expect pairs_in("X, {sire}, {dam}") == []
  expect pairs_in("X, Red 12, Red-12") == [("Red 12", "Red-12")]
}

test "a dam with a like name doesn't hide two sires, and a line that's unused may be either's" {
  expect pairs_in("A, ?, 07\nB, 7, ?\nC, 007, ?") == [("7", "007")]
  expect pairs_in("X, Mario, Maria\nMarie, ?, ?") == [("Mario", "Marie"), ("Maria", "Marie")]
}

// Tries every slip, as the rule words them. The names have only the letters a, b and c.
fn slips_of(word: Str) -> List<Text> {
  var slips = List<Text>()
  for at in 0..=word.size {
    (before, rest) = (word[..at], word[at..])
    for letter in "abc".chars { slips.push("{before}{letter}{rest}") }
    if rest.is_empty() { continue }
    slips.push("{before}{rest[1..]}")
    for letter in "abc".chars { slips.push("{before}{letter}{rest[1..]}") }
    if rest.size > 1 { slips.push("{before}{rest[1..2]}{rest[..1]}{rest[2..]}") }
  }

  slips.filter(slip => slip != word and slip[0] == word[0] and min(slip.size, word.size) >= 5)
}

test "every pair is one slip apart, and every name that's one slip from another is in a pair" (
  seed: u32,
) {
  var rng = random.new(seed), places = Map<Text, Int>()
  for _ in 0..40 {
    word = List.filled_by(4 + rng.below(3), _ => "{Char("abc"[rng.below(3)])}").join("")
    places[word] = rng.below(3)
  }

  pairs = pairs_in(
    places
      .map((word, place) => match place {
        0 => "{word}, ?, ?"
        1 => "{word}1, {word}, ?"
        else => "{word}1, ?, {word}"
      })
      .join("\n")
  )

  for word, place in places {
    expected = slips_of(word).filter(slip => places.get(slip) is some(other) and place + other != 3)
    paired = pairs.filter(pair => pair.0 == word or pair.1 == word)
    expect paired.is_empty() == expected.is_empty()
    expect paired.all(pair => expected.has(pair.0) or expected.has(pair.1))
  }

  expect pairs.all(pair => places.has(pair.0)) and Set.of(pairs).size == pairs.size
}
