// Each piece is named for the bird in its part of the picture. No two names begin alike, so they're
// easy to tell apart when they're spoken.
import json { Json }

pub table Bird | title: Str    | looks: Str {
  blackbird    | "Blackbird"   | "all black, with a golden bill"
  cardinal     | "Cardinal"    | "scarlet, with a pointed crest"
  dove         | "Dove"        | "pale gray, with a blush on its breast"
  goldfinch    | "Goldfinch"   | "red in the face, with a yellow wing"
  hoopoe       | "Hoopoe"      | "cinnamon, with a tall crest and a long bill"
  jay          | "Jay"         | "dusky pink, with a bright blue wing"
  kingfisher   | "Kingfisher"  | "blue and orange, with a bill like a dagger"
  lark         | "Lark"        | "the color of sand, with a small crest"
  magpie       | "Magpie"      | "black and white, with a long tail"
  nightingale  | "Nightingale" | "plain brown, with a rusty wing"
  oriole       | "Oriole"      | "bright yellow, with a black wing"
  puffin       | "Puffin"      | "white in the face, with an orange bill"
  robin        | "Robin"       | "olive brown, with an orange breast"
  swallow      | "Swallow"     | "midnight blue, with a long tail"
  thrush       | "Thrush"      | "warm brown, with a cream breast"
  wren         | "Wren"        | "tiny and chestnut, with its tail cocked"
}

pub Bird is Json
