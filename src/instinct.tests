// All that an instinct holds, in a form that tests can compare.
pub fn state(held: Instinct) -> ((u64, u64, u64, u64), F64) { (held.dice.stand_in(), held.nerve) }
