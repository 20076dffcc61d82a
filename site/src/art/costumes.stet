// What the townspeople look like. The outlines are drawn round a head of radius 11 at the origin.
import ../rules/households { Who }
import ../rules/residents { Resident }

pub table Hat | outline: Literal                                        | color: Literal {
  cap         | "M -17 -4 l 6 -3 q -3 -9 11 -9 q 14 0 11 12 Z"          | "#35507a"
  top_hat     | "M -16 -6 v -3 h 7 l -1 -22 h 20 l -1 22 h 7 v 3 Z"     | "#4a4048"
  bun         | "M -11 -1 a 11.5 11.5 0 0 1 9 -11 a 5.5 5.5 0 1 1 6 0 a 11.5 11.5 0 0 1 7 13 q -4 -7 -11 -8 q -5 5 -11 6 Z" | "#d8d2d0"
  toque       | "M -10 -5 v -9 a 7 7 0 1 1 4 -11 a 7 7 0 0 1 12 0 a 7 7 0 1 1 4 11 v 9 Z" | "#fffaf0"
  bob         | "M -11 -3 a 11.5 11.5 0 0 1 23 0 l 1 13 h -7 l 1 -14 Z" | "#33292e"
  bobble      | "M -12 -4 q 0 -10 10 -12 a 3.5 3.5 0 1 1 4 0 q 10 2 10 12 Z" | "#c9503a"
  veil        | "M -12 -4 a 12.5 12.5 0 0 1 25 0 l 4 26 l -9 -3 l -1 -23 Z" | "#433f55"
  tricorn     | "M -20 -12 q 10 2 20 -9 q 10 11 20 9 l -8 7 h -24 Z"    | "#3f3340"
}

pub table Extra | outline: Literal | color: Literal {
  nothing       | ""               | "none"
  beard         | "M -11 2 q 3 5 8 5 q 9 0 14 -6 q 0 16 -13 19 q -10 -5 -9 -18 Z" | "#e8e2da"
  moustache     | "M -3 2.5 q -5 -1 -8 3 q 5 1 8 -1 q 3 2 8 1 q -3 -4 -8 -3 Z" | "#5b4033"
  glasses       | "M -3.4 -1 a 3.2 3.2 0 1 0 0 0.1 M -2.4 -1 a 3.2 3.2 0 1 1 0 0.1" | "none"
}

pub table Skin | color: Literal {
  pale         | "#f6d3b8"
  olive        | "#dfb088"
  brown        | "#b57f58"
  dark         | "#8a5a3e"
}

// The coat's hue is in degrees, and the legs are in centimetres.
pub data Costume { hat: Hat, extra: Extra, skin: Skin, hue: Int, legs: F64 = 64.0 }

table worn_by(resident: Resident) -> Costume {
  :bargee       => Costume { hat: :cap, extra: :beard, skin: :dark, hue: 215 }
  :walker       => Costume { hat: :top_hat, extra: :moustache, skin: :pale, hue: 140, legs: 127.0 }
  :cat_owner    => Costume { hat: :bun, extra: :glasses, skin: :pale, hue: 300, legs: 48.0 }
  :baker        => Costume { hat: :toque, extra: :nothing, skin: :brown, hue: 30 }
  :porter       => Costume { hat: :bob, extra: :nothing, skin: :olive, hue: 350 }
  :lock_keeper  => Costume { hat: :bobble, extra: :beard, skin: :pale, hue: 85 }
  :librarian    => Costume { hat: :bob, extra: :glasses, skin: :brown, hue: 175 }
  :verger       => Costume { hat: :veil, extra: :nothing, skin: :olive, hue: 245 }
  :plumber      => Costume { hat: :bobble, extra: :nothing, skin: :dark, hue: 200 }
  :light_keeper => Costume { hat: :cap, extra: :moustache, skin: :pale, hue: 48 }
  :stilt_walker => Costume { hat: :top_hat, extra: :nothing, skin: :olive, hue: 325, legs: 139.0 }
  :mayor        => Costume { hat: :tricorn, extra: :moustache, skin: :brown, hue: 5, legs: 52.0 }
}

pub fn costume_of(who: Who) -> Costume {
  match who {
    :resident(resident) => worn_by(resident)
    :newcomer(number) => Costume {
      hat: [Hat.bun, :cap, :top_hat, :bob, :tricorn, :bobble, :veil][number % 7],
      extra: if number % 3 == 2 { :glasses } else { :nothing },
      skin: Skin.all[(number + 2) % Skin.all.size],
      hue: (number * 83 + 100) % 360,
    }
  }
}
