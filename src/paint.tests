// Which of red, green and blue are bright in a color.
fn bright_parts(color: Color) -> Text {
  :rgb(r, g, b) = color else panic("the station's colors are given by their parts")
  [("r", r), ("g", g), ("b", b)].filter(part => part.1 > 160).map(part => part.0).join("")
}

test "each color looks like its name, since the claims know it only by that" {
  expect [green, pink, red, amber, cream, gray].map(color => bright_parts(color))
    == ["g", "rb", "r", "rg", "rgb", ""]
}
