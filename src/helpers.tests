import ./stretches { Millimetres, Stretch }

pub fn span(from: Millimetres, to: Millimetres) -> Stretch { Stretch { from, to } }
