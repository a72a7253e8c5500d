// Why the board's lists keep their rules.
part of board

proof fn survives_sorting(park: Park, departures: Period, before: [Tour], after: [Tour]) {
  require is_permutation(before, after)
  require every tour in before { is_suggestible(park, departures, tour) }

  claim every tour in after { is_suggestible(park, departures, tour) }
}
