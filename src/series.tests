// The same series, but with a night that only feels the same to the player. It has to be at dusk.
pub fn twin_of(nights: Series, edit rng: random.Rng) -> Series {
  role = nights.game.player
  Series { ..nights, game: Game.new(role, night.twin_for(nights.game.night, role, edit rng)) }
}
