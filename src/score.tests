test "what each ending is worth to each role" {
  (role, worth) = each<(Role, List<Int>)>(
    (:jellyfish, [2, 0, 3, 1, 0]),
    (:hunter, [0, 3, 1, 1, 0]),
    (:squid, [3, 1, 1, 1, 0]),
  )

  endings: List<Ending?> = [:hunter_eaten, :jellyfish_eaten, :jellyfish_full, :dawn, none]
  expect endings.map(ending => points(role, ending)) == worth
}

test "the score has a line for each finished night, and the totals" {
  expect report(:jellyfish, []) == "Total: you 0, rival 0"
  expect report(:jellyfish, [Result { yours: none, rivals: :hunter_eaten }]) == """
    Night 1: you 0 (given up), rival 2 (hunter eaten)
    Total: you 0, rival 2
    """
}

test "the season is decided by the totals, and only after the fifth night" {
  (yours, rivals, total, told) = each<(Ending?, Ending?, Str, Str)>(
    (:jellyfish_full, :hunter_eaten, "you 7, rival 6", "You win the season!"),
    (none, :dawn, "you 4, rival 5", "The rival wins the season."),
    (none, :jellyfish_eaten, "you 4, rival 4", "The season is drawn."),
  )

  four = [Result { yours, rivals }] + List.filled(3, Result { yours: :dawn, rivals: :dawn })
  expect not report(:jellyfish, four).contains("season")
  expect report(:jellyfish, four + [Result { yours: :dawn, rivals: :dawn }])
    .ends_with("\nNight 5: you 1 (dawn), rival 1 (dawn)\nTotal: {total}\n{told}")
}
