import ./sea { Cell }

pub fn at(name: Str) -> Cell { sea.parse_cell(name) else panic("not the name of a cell") }
