test "capitals, spaces and invisible characters don't make another trail" {
  expect is_same(
    "Creek Bed",
    each(
      "CREEK bed",
      "Creek  Bed",
      "Creek\u{a0}Bed",
      "Creek\u{202f}Bed",
      "Creek\tBed",
      "\u{a0}Creek \u{3000}Bed ",
      "Creek \u{200b} Bed",
      "\u{feff}Cre\u{ad}ek Bed\u{200e}",
      "Ｃreek Ｂed",
    ),
  )
}

test "nor does the way that an accent, an apostrophe, a dash or a ligature was typed" {
  expect is_same("Cañón", "Can\u{303}o\u{301}n") and is_same("Devil's Gap", "Devil’s Gap")
  expect is_same("Rim-West", each("Rim\u{2011}West", "Rim–West")) and is_same("Cliff", "Cliﬀ")
}

test "names that read differently are different trails" {
  expect not is_same(
    "Creek Bed",
    each("Creek", "Bed Creek", "CreekBed", "Creek Bed 2", "Crèek Bed"),
  )
  expect not is_same("Loop 1 2", "Loop 12") and not is_same("東の道", "西の道")
}
