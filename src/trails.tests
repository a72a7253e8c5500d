import random

test "capitals, spaces and invisible characters don't make another trail" {
  expect is_same(
    "Creek Bed",
    each(
      "CREEK bed",
      "Creek  Bed",
      "Creek\u{a0}Bed",
      "Creek\u{202f}Bed",
      "Creek\tBed",
      "\u{a0}Creek \u{3000}Bed ",
      "Creek \u{200b} Bed",
      "\u{feff}Cre\u{ad}ek Bed\u{200e}",
      "Ｃreek Ｂed",
    ),
  )
}

test "nor does the way that an accent, an apostrophe, a dash or a ligature was typed" {
  expect is_same("Cañón", "Can\u{303}o\u{301}n") and is_same("Devil's Gap", "Devil’s Gap")
  expect is_same("Rim-West", each("Rim\u{2011}West", "Rim–West")) and is_same("Cliff", "Cliﬀ")
}

test "names that read differently are different trails" {
  expect not is_same(
    "Creek Bed",
    each("Creek", "Bed Creek", "CreekBed", "Creek Bed 2", "Crèek Bed"),
  )
  expect not is_same("Loop 1 2", "Loop 12") and not is_same("東の道", "西の道")
}

// Each row has the ways that people type one word, or one mark between two words.
const words: List<List<Text>> = [
  ["Rim", "RIM", "Ｒim"],
  ["Cañón", "CAN\u{303}O\u{301}N"],
  ["Işık", "IŞIK", "ışık"],
  ["İnce", "ince", "İNCE"],
  ["1"],
  ["12"],
]

const marks: List<List<Text>> = [
  ["-", "--", "‐", "‑", "‒", "–", "—", "―", "−", "⁃", "－"],
  ["'", "‘", "’", "‛", "ʼ", "ʻ", "ʹ", "′", "´", "`", "＇", "\u{ff40}"],
  ["\"", "“", "”", "„"],
  ["."],
  ["/", "\u{ff0f}"],
  ["&"],
  [" ", "\u{a0}"],
]

const gaps: List<Text> = ["", "", " ", "  ", "\u{a0}", "\u{200b}", " \u{ad} "]

// Which word, mark and word a name has.
fn random_name(edit rng: random.Rng) -> [Size; 3] {
  [rng.below(words.size), rng.below(marks.size), rng.below(words.size)]
}

fn as_typed(edit rng: random.Rng, name: [Size; 3]) -> Text {
  var text = ""
  for ways in [gaps, words[name[0]], gaps, marks[name[1]], gaps, words[name[2]], gaps] {
    text.add(ways[rng.below(ways.size)])
  }

  text
}

test "two names match just if they have the same words and marks, however typed" (seed: u64) {
  var rng = random.new(seed)
  for _ in 0..100 {
    name = random_name(edit rng)
    var other = copy name
    changed = rng.below(3)
    other[changed] = random_name(edit rng)[changed]
    (a, b) = (as_typed(edit rng, name), as_typed(edit rng, other))
    expect (a, b, is_same(a, b)) == (a, b, name == other)
  }
}
