import random { Rng }
import ./results { Taster }
import ./sample_sheets { mistake_in, read_unchecked, sheet_for, sheet_of_rounds }
import ./verdict { Score }

test "a taster can't count twice through a difference that nobody can see" {
  (first, second) = each(
    ("يوسف", "يوسف\u{200f}"),
    ("7", "\u{200e} 7"),
    ("Amina B", "Amina\u{a0}B"),
    ("Amina B", "Amina  B"),
    ("Zaïd", "Zai\u{308}d"),
    ("Amina", "Amina\u{7f}"),
    ("علي", "\u{fecb}\u{fee0}\u{fef2}"),  // These are its letters' joined forms, as a PDF has them.
    ("Safia", "Sa\u{fb01}a"),
  )
  expect mistake_in(:duo_trio, sheet_for(first, second))
    == "line 3: this taster is also on line 2, and may only taste once without --rounds"
}

expect mistake_in(:duo_trio, sheet_for("Amina", "\u{200f}")) == "line 3: the taster is blank"
expect mistake_in(:duo_trio, sheet_for("Amina", "\u{640}")) == "line 3: the taster is blank"

test "tasters whose names look different both count" {
  (first, second) = each(
    ("Amina", "Amin A"),
    ("Zaid", "Zaïd"),
    ("يوسف", "يونس"),
    ("1", "01"),
    ("1", "١"),
    ("01", "١"),
  )
  expect read_unchecked(:duo_trio, sheet_for(first, second)).score() == Score.full(2, 2)
}

test "a taster is the same however Unicode spells their name" (letters: List<u16>) {
  var name = "x"
  for letter in letters {
    // These are the ligatures, and the forms of Hebrew and Arabic letters.
    name.push_char(Char.of(0xfb00 + u32(letter) % 0x400) else panic("it's a character"))
  }

  for form in [unicode.nfc(name), unicode.nfd(name), unicode.nfkc(name), unicode.nfkd(name)] {
    expect name_key(form) == name_key(name)
  }
}

// Each list has the ways to write one part of a name. No two lists are for the same part.
const name_parts: List<List<Text>> = [
  ["'", "\u{2018}", "\u{2019}", "\u{2bc}"],
  ["-", "\u{2010}", "\u{2011}", "\u{2013}"],
  ["\u{64a}", "\u{6cc}", "\u{fbfe}"],  // Yeh. The last is the Persian one's joined form.
  ["\u{643}", "\u{6a9}", "\u{fb90}"],  // Kaf, likewise.
  ["\u{626}", "\u{64a}\u{654}", "\u{6cc}\u{654}", "\u{6cc}\u{640}\u{654}"],  // Yeh with a hamza.
  ["a b", "A B", "a \u{640} b"],
  // These look like some of those above, but aren't on the list.
  ["`"],
  ["\u{2bb}"],
  ["\u{201b}"],
  ["\u{2012}"],
  ["\u{2014}"],
  ["\u{2212}"],
  ["\u{649}"],
  ["\u{6af}"],
]

fn spell(parts: [Int], edit rng: Rng) -> Text {
  var name = ""
  for part in parts {
    name.add(name_parts[part][rng.below(name_parts[part].size)])
    name.add("\u{640}".repeat(rng.below(3)))
  }

  name
}

test "two names are one taster's exactly when they differ only in the listed look-alikes" (
  seed: u64,
) {
  var rng = random.new(seed)
  parts = List.filled_by(1 + rng.below(4), _ => rng.below(name_parts.size))
  changed = rng.below(parts.size)
  for replacement in 0..name_parts.size {
    other_parts = parts[..changed] + [replacement] + parts[changed + 1..]
    (first, second) = (spell(parts, edit rng), spell(other_parts, edit rng))
    one_round = sheet_for(first, second)
    two_rounds = sheet_of_rounds(["{first},1", "{second},2"])
    if other_parts == parts {
      expect mistake_in(:duo_trio, one_round).starts_with("line 3: this taster is also on line 2")
      expect read_unchecked(:duo_trio, two_rounds, rounds: 2).tasters.values()
        == [Taster { name: unicode.nfc(first), answered: 2, right: 2 }]
    } else {
      expect read_unchecked(:duo_trio, one_round).score() == Score.full(2, 2)
      expect read_unchecked(:duo_trio, two_rounds, rounds: 2) fails :missing_round(_, 2)
    }
  }
}
