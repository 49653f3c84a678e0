import test_tabs { css, open_tab }

with test_tabs

test "the lobby explains each rule by a misleading sign" {
  tab = open_tab("/")
  expect tab.texts(css(".specimens .placard")) == ["Ink", "Position", "Arrow"]
  expect tab.texts(css(".specimens p")) == [
    "It says BLUE. Never mind. Its ink is red, so it goes left.",
    "It says LEFT. Never mind. It hangs on the right, so it goes right.",
    "It says LEFT. Never mind. Its arrow points right, so it goes right.",
  ]
}
