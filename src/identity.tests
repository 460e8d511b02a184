test "a design is the same however it's capitalized, accented, spaced or punctuated" {
  typed = each(
    "St. Brendan's Light",
    " st brendans  LIGHT ",
    "St Bréndan’s-Light",
    "St Bre\u{301}ndan's_Light",
    "St\u{a0}Bren\u{200d}dan's\u{200b} Ｌight",
  )
  expect design_key(typed) == "stbrendanslight"
}

test "letters and digits tell designs apart, in any script" {
  expect design_key("George V") != design_key("George VI")
  expect design_key("Regatta 1935") != design_key("Regatta 1953")
  expect design_key("灯台") != design_key("海鳥")
}

test "a fingerprint loses nothing but the design's spelling" (features: Features) {
  expect Fingerprint(features).named(features.design) == features
}
