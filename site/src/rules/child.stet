// Everything that can be seen of a child. A drawing is made from one of these and nothing else.

pub type Skin = porcelain | peach | honey | olive | copper | cocoa
pub type Jaw = round | oval | square | pointed
pub data Head { skin: Skin, jaw: Jaw, has_freckles: Bool }

pub type Eyes = round | almond | sleepy | lashed
pub type Iris = brown | hazel | green | blue
pub type Brows = arched | level | bushy | worried

pub table Nose | phrase: Str {
  button       | "a button nose"
  broad        | "a broad nose"
  pointed      | "a pointed nose"
  snub         | "a snub nose"
  long         | "a long nose"
  round        | "a round nose"
}

pub table Mouth | phrase: Str {
  smile         | "a thin smile"
  grin          | "a wide grin"
  rosebud       | "a rosebud mouth"
  toothy        | "two front teeth"
  smirk         | "a lopsided smirk"
  open          | "a small open mouth"
}

// What the parts of a face look like, wherever they are.
pub data Features { eyes: Eyes, iris: Iris, brows: Brows, nose: Nose, mouth: Mouth }

// One of six evenly spaced positions. A higher notch is further apart, or further down the face.
pub type Notch = Int where 0 <= it <= 5

// Where the parts of a face are, whatever they look like.
pub data Spacing { eye_gap: Notch, eye_drop: Notch, mouth_drop: Notch }

pub type Haircut = bob | curls | spikes | pigtails | swoop | buns | long | crop
pub type HairColor = black | chestnut | ginger | blond | plum | silver
pub data Hair { cut: Haircut, color: HairColor }

pub type Cloth = red | mustard | moss | sky | violet | rose | navy | pumpkin
pub type Neckwear = tie | bow | scarf | collar
pub data Clothes { cloth: Cloth, neckwear: Neckwear }

pub data Child { head: Head, features: Features, spacing: Spacing, hair: Hair, clothes: Clothes }
