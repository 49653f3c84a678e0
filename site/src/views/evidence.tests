import test_tabs { css }
import ../player { play, seated, text_of }

with test_tabs

test "the dots, bars and bands are where the times put them" {
  set_time_limit(2m)
  tab = seated()
  _ = play(tab)
  expect text_of(tab, ".by-word .strip")
    == "Helpful 565 ms | Meaningless 585 ms | Misleading 645 ms"
  expect text_of(tab, ".by-transition .strip") == "Same rule 533 ms | New rule 663 ms"
  expect text_of(tab, "figcaption b") == "+80 ms | +130 ms"

  // On this scale, 5 ms is one percent.
  expect text_of(tab, ".by-word text") == "400 | 500 | 600 | 700 | 800 | 900"
  expect tab.count(css(`.by-word rect[x="33.0%"][width="16.0%"]`)) == 3
  expect tab.count(css(`.by-transition rect[x="26.6%"][width="26.0%"]`)) == 2
  expect tab.attribute(css(`[aria-label^="Meaningless"] .average`), "x1") == "37.0%"

  // The quickest four answers took 400 ms, and the slowest four 810.
  expect tab.count(css(`[aria-label="Helpful: 24 answers"] [cx="0.0%"]`)) == 4
  expect tab.count(css(`[aria-label="Same rule: 36 answers"] [cx="0.0%"]`)) == 4
  expect tab.count(css(`[aria-label="Misleading: 24 answers"] [cx="82.0%"]`)) == 4
  expect tab.count(css(`[aria-label="New rule: 36 answers"] [cx="82.0%"]`)) == 4
}

test "wrong answers aren't drawn, and a negative delay still has its band" {
  set_time_limit(2m)
  tab = seated()
  _ = play(tab, reading_ms: -50, mistakes: 3)
  expect tab.count(css(".by-word circle")) == 69 and tab.count(css(".by-transition circle")) == 69
  expect text_of(tab, "figcaption b") == "−50 ms | +130 ms"
  expect tab.count(css(`.by-word rect[x="43.0%"][width="10.0%"]`)) == 3
}
