import ../rules/child { Cloth, HairColor, Iris, Skin }

// A color, and the darker one for its shadows and details.
pub data Paint { base: Literal, shade: Literal }

pub table skin_paint(skin: Skin) -> Paint {
  :porcelain => Paint { base: "#fde3d0", shade: "#efbba0" }
  :peach     => Paint { base: "#f8cba6", shade: "#e5a279" }
  :honey     => Paint { base: "#edbb80", shade: "#d49555" }
  :olive     => Paint { base: "#d5a273", shade: "#b67e4f" }
  :copper    => Paint { base: "#bf8455", shade: "#9d6238" }
  :cocoa     => Paint { base: "#a16b47", shade: "#7f4d2e" }
}

pub table hair_paint(color: HairColor) -> Paint {
  :black    => Paint { base: "#38303f", shade: "#211b28" }
  :chestnut => Paint { base: "#74432a", shade: "#522c1a" }
  :ginger   => Paint { base: "#d9692e", shade: "#ad491b" }
  :blond    => Paint { base: "#f2cb63", shade: "#cf9f37" }
  :plum     => Paint { base: "#7d3f73", shade: "#592853" }
  :silver   => Paint { base: "#d9deea", shade: "#a9b1c6" }
}

pub table cloth_paint(cloth: Cloth) -> Paint {
  :red     => Paint { base: "#cf4a41", shade: "#9e322e" }
  :mustard => Paint { base: "#e3b23a", shade: "#b5851f" }
  :moss    => Paint { base: "#77a049", shade: "#557a30" }
  :sky     => Paint { base: "#6ab5e0", shade: "#428bb8" }
  :violet  => Paint { base: "#9370cf", shade: "#6c4ca6" }
  :rose    => Paint { base: "#ec8fac", shade: "#c66585" }
  :navy    => Paint { base: "#4460ab", shade: "#2e4380" }
  :pumpkin => Paint { base: "#ee8536", shade: "#c0611c" }
}

pub table iris_color(iris: Iris) -> Literal {
  :brown => "#6a3d20"
  :hazel => "#a47a2c"
  :green => "#3f8f5c"
  :blue  => "#3f83c4"
}
