// The example in README.md, step by step.
import test_tabs { css, open_tab }
import ./app
import ./pages { enter, file_name, instructions, list_files, scripted }

with test_tabs

test "the README's example runs as it's shown" {
  set_time_limit(120s)
  tab = open_tab("/")
  tab.click("Set up your own kit")
  enter(tab, "Options of Screen", "Home, Cart")
  enter(tab, "Kit name", "Shop")
  expect tab.texts(css(".summary p")) == ["4 combinations − 0 impossible = 4 shots"]
  tab.click("Plan the run")
  expect tab.is_checked("Every combination")

  tab.click("Capture")
  shots: List<(Text, Text)> = [
    ("Set Theme to Light. Set Screen to Home", "shop_home_light.png"),
    ("Switch Screen from Home to Cart", "shop_cart_light.png"),
    ("Switch Theme from Light to Dark", "shop_cart_dark.png"),
    ("Switch Screen from Cart to Home", "shop_home_dark.png"),
  ]
  for shot in shots {
    expect (instructions(tab).join(". "), file_name(tab)) == shot
    tab.click("Captured")
  }

  pictures: List<Text> = ["IMG_1.png", "IMG_2.png", "IMG_3.png", "IMG_4.png"]
  list_files(tab, pictures)
  expect tab.is_visible("4 missing") and tab.is_visible("Name your pictures")
  expect scripted(tab) == List.filled_by(4, at => (pictures[at], shots[at].1))
  list_files(tab, ["rename-pictures.sh"] + shots.map(shot => shot.1).sorted())
  expect tab.is_visible("Nothing is missing")
}
