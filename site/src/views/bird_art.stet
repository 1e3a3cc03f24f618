// One drawing serves for every bird, with its own colors and proportions.
import ../rules/birds { Bird }

// These are the colors of its back, breast, head, wing and bill.
table plumage_of(bird: Bird) -> (Literal, Literal, Literal, Literal, Literal) {
  :blackbird   => ("#22222c", "#2e2e3a", "#22222c", "#13131a", "#ffb520")
  :cardinal    => ("#d62f34", "#ec4a45", "#e0353a", "#9e1f2b", "#ffa04d")
  :dove        => ("#c9ccd9", "#ecccd2", "#d9dce6", "#9ba1b8", "#7c6f78")
  :goldfinch   => ("#b58a5a", "#f6ead6", "#de3b32", "#ffd21f", "#f3d9c0")
  :hoopoe      => ("#dd9556", "#f0bb88", "#e59c58", "#2b2730", "#3a3338")
  :jay         => ("#c9958c", "#e8c6bb", "#d4a79c", "#2f8cf0", "#2b2730")
  :kingfisher  => ("#14a5cf", "#f5892b", "#128fc0", "#0b6a9c", "#23232b")
  :lark        => ("#c8a875", "#f1e3c4", "#d1b27e", "#93744a", "#8a6f4c")
  :magpie      => ("#1b1c26", "#f7f7fb", "#1b1c26", "#27508f", "#111118")
  :nightingale => ("#94704e", "#dcc9ad", "#9b7753", "#9a4a26", "#5c4632")
  :oriole      => ("#ffcf1a", "#ffe066", "#ffd426", "#1f1e26", "#d9625a")
  :puffin      => ("#20212b", "#fbfbfd", "#eef0f5", "#121219", "#ff6a21")
  :robin       => ("#86754d", "#f2762e", "#8f7c50", "#645638", "#3b3026")
  :swallow     => ("#1c3475", "#f7ecdb", "#1f3a85", "#12204d", "#15151c")
  :thrush      => ("#8d6238", "#f8e7bd", "#96693c", "#674323", "#d9a441")
  :wren        => ("#9c5a2e", "#dfb78a", "#a66233", "#6f3c1d", "#4a3320")
}

data Build { size: F64 = 1.0, crest: Int = 0, bill: Int = 7, tail: Int = 16, tail_lift: Int = 0 }

fn build_of(bird: Bird) -> Build {
  match bird {
    :cardinal => Build { crest: 11, bill: 6 }
    :hoopoe => Build { crest: 15, bill: 15 }
    :kingfisher => Build { bill: 15, tail: 8 }
    :lark => Build { crest: 6 }
    :magpie | :swallow => Build { tail: 25, bill: 6 }
    :puffin => Build { size: 1.08, bill: 10, tail: 7 }
    :wren => Build { size: 0.8, tail: 17, tail_lift: 65 }
    else => Build {}
  }
}

// The bird faces right, with its feet at the origin.
pub view BirdArt(bird: Bird) {
  (back, breast, head, wing, bill) = plumage_of(bird)
  build = build_of(bird)

  <g transform="scale({build.size})">
    <path d="M -2 -8 V 0 M 4 -8 V 0" stroke="#3a2c2a" stroke-width="1.4" stroke-linecap="round"/>
    <path
      d="M 3 -4 L {-build.tail} 3 l 3 2 l -1 3 L 5 3 Z"
      transform="translate(-12 -14) rotate({build.tail_lift})"
      fill={wing}
    />
    if build.crest > 0 {
      <path
        d="M 13 -38 L 4 {-40 - build.crest} L 3 -43 L -5 {-36 - build.crest} L 0 -33 Z"
        fill={head}
      />
    }
    <path
      d="M -17 -12 C -10 -24 -3 -31 4 -33 L 16 -29 C 20 -14 12 -5 1 -5 C -6 -5 -12 -8 -17 -12 Z"
      fill={back}
    />
    <path
      d="M 16 -29 C 20 -14 12 -5 1 -5 C -3 -5 -6 -6 -9 -7.5 C 1 -11 3 -25 16 -29 Z"
      fill={breast}
    />
    <path d="M 14 -36 l {build.bill + 1} 3 L 14 -30 Z" fill={bill}/>
    <circle cx="8" cy="-33" r="8.5" fill={head}/>
    <path d="M -19 -10 C -12 -24 -3 -28 2 -24 C 6 -18 -4 -9 -19 -10 Z" fill={wing}/>
    <circle cx="11" cy="-34.5" r="2.1" fill="#fff"/>
    <circle cx="11.3" cy="-34.5" r="1.4" fill="#14121a"/>
  </g>
}

pub view Portrait(bird: Bird) {
  <svg viewBox="-36 -60 70 70" aria-hidden="true" style.display="block"><BirdArt bird={bird}/></svg>
}
