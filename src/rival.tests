import ./world { Ending }

test "the rival's five nights in sea 27" {
  (number, start, wounds, turns, ending) = each(
    (1, "r4", 0, 17, Ending.hunter_eaten),
    (2, "c6", 2, 16, Ending.hunter_eaten),
    (3, "r6", 2, 23, Ending.jellyfish_full),
    (4, "b4", 1, 10, Ending.jellyfish_eaten),
    (5, "c6", 0, 40, Ending.dawn),
  )

  played = night_in(27, each(Role.all), number)
  dusk = played.frame(0).truth
  expect dusk.place(:jellyfish).name() == start and dusk.bites == wounds
  expect played.past.size == turns and played.ending() == ending
}

test "the rival's squid keeps its trust from night to night" {
  seed = each(0..3)
  var level = 4
  for number in 1..=4 {
    played = night_in(seed, :jellyfish, number)
    expect played.frame(0).trust().level == level
    level = played.now.trust().level
  }
}
