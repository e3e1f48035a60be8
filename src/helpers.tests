import ./board { Square }

pub fn at(name: Str) -> Square { board.parse_square(name) else panic("no such square") }
