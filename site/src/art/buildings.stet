// Each household's home. It stands on y = 0, and is about 90 wide and at most 115 high.
import ../rules/households { Who }
import ../rules/residents { Resident }

// The trim is the roof, the door and whatever else is painted to match.
data Facade { walls: Text, trim: Text, windows: List<(Int, Int)>, wall_hue: Int, trim_hue: Int }

const cottage = Facade {
  walls: "M -32 0 v -38 h 64 v 38 Z M 14 -50 v -20 h 9 v 26 Z",
  trim: "M -39 -36 l 15 -25 h 48 l 15 25 Z M -7 0 v -24 h 14 v 24 Z",
  windows: [(-20, -21), (20, -21)],
  wall_hue: 345,
  trim_hue: 42,
}

table facade_of(resident: Resident) -> Facade {
  :bargee       => Facade {
    walls: "M -30 -12 v -19 h 58 v 19 Z M 12 -33 v -13 h 6 v 13 Z",
    trim: "M -46 -16 q 6 4 16 4 h 74 q -1 12 -10 12 h -66 q -12 -2 -14 -16 Z M -33 -31 v -4 h 64 v 4 Z",
    windows: [(-18, -22), (-1, -22), (16, -22)],
    wall_hue: 10,
    trim_hue: 160,
  }
  :walker       => Facade {
    walls: "M -17 0 v -86 h 34 v 86 Z",
    trim: "M -22 -84 l 22 -30 l 22 30 Z M -6 0 v -52 a 6 6 0 0 1 12 0 v 52 Z",
    windows: [(0, -72)],
    wall_hue: 48,
    trim_hue: 140,
  }
  :cat_owner    => cottage
  :baker        => Facade {
    walls: "M -31 0 v -62 q 31 -26 62 0 v 62 Z",
    trim: "M -36 -28 l 5 -11 h 62 l 5 11 q -9 7 -18 0 q -9 7 -18 0 q -9 7 -18 0 q -9 7 -18 0 Z M 10 0 v -21 h 14 v 21 Z",
    windows: [(-20, -14), (-6, -14), (-12, -53), (12, -53)],
    wall_hue: 32,
    trim_hue: 8,
  }
  :porter       => Facade {
    walls: "M -12 0 v -100 h 24 v 100 Z",
    trim: "M -15 -98 l 5 -14 h 20 l 5 14 Z M -17 -16 q 17 -16 34 0 Z M -5 0 v -16 h 10 v 16 Z",
    windows: [(0, -36), (0, -53), (0, -70), (0, -87)],
    wall_hue: 280,
    trim_hue: 345,
  }
  :lock_keeper  => Facade {
    walls: "M -42 0 v -28 h 84 v 28 Z",
    trim: "M -46 -27 l 8 -15 h 76 l 8 15 Z M 24 0 v -20 h 12 v 20 Z",
    windows: [(-30, -15), (-11, -15), (8, -15)],
    wall_hue: 80,
    trim_hue: 215,
  }
  :librarian    => Facade {
    walls: "M -36 0 v -52 h 72 v 52 Z M -14 -8 v -44 h 5 v 44 Z M 9 -8 v -44 h 5 v 44 Z",
    trim: "M -42 -52 l 42 -22 l 42 22 Z M -43 0 v -4 h 4 v -4 h 78 v 4 h 4 v 4 Z",
    windows: [(-25, -32), (0, -32), (25, -32)],
    wall_hue: 45,
    trim_hue: 180,
  }
  :verger       => Facade {
    walls: "M -36 0 v -72 h 26 v 40 h 46 v 32 Z",
    trim: "M -40 -72 l 17 -42 l 17 42 Z M -10 -30 v -18 h 40 l 10 18 Z M -30 0 v -16 q 7 -16 14 0 v 16 Z",
    windows: [(-23, -58), (3, -17), (22, -17)],
    wall_hue: 220,
    trim_hue: 255,
  }
  :plumber      => Facade {
    walls: "M -26 -46 v -32 h 52 v 32 Z",
    trim: "M -30 -78 l 30 -15 l 30 15 Z M -28 0 l 6 -46 h 6 l -6 46 Z M 28 0 l -6 -46 h -6 l 6 46 Z M -4 0 v -46 h 8 v 46 Z",
    windows: [(-11, -62), (11, -62)],
    wall_hue: 190,
    trim_hue: 22,
  }
  :light_keeper => Facade {
    walls: "M -19 0 l 8 -80 h 2 v -18 h 18 v 18 h 2 l 8 80 Z",
    trim: "M -13 -98 l 13 -14 l 13 14 Z M -16 -78 v -4 h 32 v 4 Z M -14 -50 l 1.5 -15 h 25 l 1.5 15 Z M -17 -20 l 1.5 -15 h 31 l 1.5 15 Z",
    windows: [(0, -90), (0, -10)],
    wall_hue: 50,
    trim_hue: 4,
  }
  :stilt_walker => Facade {
    walls: "M -42 0 l 4 -46 h 76 l 4 46 Z",
    trim: "M -44 -46 q 34 -14 44 -46 v -16 l 14 5 l -14 5 v 6 q 10 32 44 46 q -11 9 -22 0 q -11 9 -22 0 q -11 9 -22 0 q -11 9 -22 0 Z M -12 0 l 12 -38 l 12 38 Z",
    windows: [(-25, -24), (25, -24)],
    wall_hue: 52,
    trim_hue: 335,
  }
  :mayor        => Facade {
    walls: "M -42 0 v -48 h 30 v -32 h 24 v 32 h 30 v 48 Z",
    trim: "M -15 -80 a 15 18 0 0 1 30 0 Z M -45 -46 l 6 -11 h 78 l 6 11 Z M -8 0 v -20 a 8 8 0 0 1 16 0 v 20 Z",
    windows: [(0, -69), (-32, -30), (-18, -30), (18, -30), (32, -30)],
    wall_hue: 18,
    trim_hue: 165,
  }
}

fn facade_for(who: Who) -> Facade {
  match who {
    :resident(resident) => facade_of(resident)
    :newcomer(number) => Facade {
      ..cottage,
      wall_hue: number * 70 + 40,
      trim_hue: number * 110 + 200,
    }
  }
}

pub view Building(who: Who, is_lit: Bool = false) {
  live facade = facade_for(who)

  <g stroke="#3b2b27" stroke-width="0.7" stroke-linejoin="round">
    <path d={@facade.walls} fill="hsl({@facade.wall_hue} 58% 87%)"/>
    <path d={@facade.trim} fill="hsl({@facade.trim_hue} 40% 58%)"/>
    for i, (x, y) in @facade.windows key i {
      <rect
        x={x - 4}
        y={y - 5}
        width="8"
        height="10"
        rx="2"
        fill={if is_lit { "#ffd94d" } else { "#76849b" }}
      />
    }
  </g>
}
