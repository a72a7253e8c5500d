// Why the board's lists keep their rules.
part of board

proof fn survives_sorting(park: Park, departures: Period, before: [Tour], after: [Tour]) {
  require is_permutation(before, after)
  require every tour in before { is_suggestible(park, departures, tour) }

  claim every tour in after { is_suggestible(park, departures, tour) }

  permutation_all(after, before, tour => is_suggestible(park, departures, tour))
}

proof fn outlooks_survive_sorting(park: Park, now: Minute, before: [Outlook], after: [Outlook]) {
  require is_permutation(before, after), lists_every_slab(park, before)
  require every outlook in before {
    is_sound(park, outlook) and is_next_light(park, now, outlook)
  }

  claim lists_every_slab(park, after)
  claim every outlook in after { is_sound(park, outlook) }
  claim every outlook in after { is_next_light(park, now, outlook) }

  permutation_all(after, before, outlook => is_sound(park, outlook))
  permutation_all(after, before, outlook => is_next_light(park, now, outlook))
}
