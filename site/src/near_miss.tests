import ./example { add, ids_of }
import ./kit { Kit }
import ./names { Naming }
import ./samples { Sample, Style, with_usual, without_rules }
import ./shots { required_shots }
import ./words { slug }

fn resembled_shot(namer: Namer, name: Str) -> Shot? { guess(namer, name).shot() }

fn guessed(rows: List<List<Text>>, usual: List<Text>, name: Str, prefix: Str = "Shop") -> Text? {
  var kit = Kit()
  for labels in rows { add(edit kit, "Setting", 1, labels) }
  namer = Namer(kit, with_usual(kit, usual, prefix: prefix))
  namer.name(try resembled_shot(namer, name))
}

fn in_shop(name: Str, prefix: Str = "Shop") -> Text? {
  rows: List<List<Text>> = [["Home", "Sign in"], ["Phone", "iPad"], ["English", "Arabic"]]
  guessed(rows, ["Home", "Phone", "English"], name, prefix: prefix)
}

test "a near miss is recognized, whichever of its usual words it has" {
  expect "shop.png" == in_shop(
    each(
      "shop@2x.png",
      "Shop.PNG",
      "shop (1).png",
      "shop.jpg",
      "shop.png.png",
      "shop_home.png",
      "shop_home_phone_english.png",
      "shop_home_phone_english_edited.png",
    )
  )
  expect "shop_sign-in_arabic.png" == in_shop(
    each(
      "shop_sign-in_arabic@1.5x.png",
      "Shop Sign In Arabic.png",
      "shop_sign_in_arabic.png",
      "shop_arabic_sign-in.png",
      "sign-in_arabic.png",
      "old-store_sign-in_arabic.png",
      "shop_sign-in_phone_arabic.png",
      "shop_sign-in_arabic copy 2.png",
      "shop_sign-in_arabic-1.png",
      "shop_sign-in_arabic_final_v2.png",
      "shop_sign-in_arabic - Kopie.png",
      "shop_sign-in arabic edited.png",
    )
  )
  expect in_shop(each("ipad@2x.png", "iPad 2.png", "home_ipad.png"), prefix: "") == "ipad.png"
}

test "a tool's name, or one with a word that the kit lacks, resembles no shot" {
  name = each(
    "IMG_1.png",
    "1.png",
    "(1).png",
    "@2x.png",
    "logo.png",
    "Screenshot (2).png",
    "shop_1.png",
    "shop_logo.png",
    "shop_sign-in_french.png",
    "shop_sign-in_arbic.png",
    "shop_ipad_1024.png",
    "ipad-hero.png",
    "shop_ipad_phone.png",
    "Shop 2027-01-09 at 10.00.00.png",
    "Simulator Screenshot - iPad - 2027-01-10 at 08.00.00.png",
    "iPad 2027-01-09 10_00_00.png",
    "Screenshot_20270109-101503_Home.png",
  )
  expect in_shop(name, prefix: each("Shop", "")) is none
  expect in_shop("iPad - 2.png") is none
}

test "a picture's number isn't taken for an option" {
  rows: List<List<Text>> = [["1", "2"], ["Light", "Dark"]]
  expect guessed(rows, ["1", "Light"], each("IMG_2.png", "2.png", "Screenshot (2).png")) is none
  expect guessed([["AM", "PM"]], [], "Screenshot_20270109-20000 PM.png") is none
  expect guessed([["1", "2"], ["Copy", "Paste"]], [], "Shop copy 2.png") is none
  expect guessed([["Copy", "Paste"], ["1", "2"]], [], "Shop_Copy_2.png") == "shop_copy_2.png"
  expect guessed(rows, ["1", "Light"], "shop_dark (2).png") == "shop_dark.png"
  expect guessed(rows, ["1", "Light"], "shop_2@2x.png") == "shop_2.png"
}

test "a number is an option after the kit's name and other options, or in a shot's own name" {
  rows: List<List<Text>> = [["iPhone 15", "iPad 12.9"], ["18", "17"], ["16", "24"]]
  name = each(
    "Shop iPhone 15 17 24.png",
    "Shop-iPhone-15-17-24.png",
    "Shop-iPhone-15-17-24 copy 2.png",
    "shop_iphone-15_17_24_edited.png",
    "shop_iphone-15_17_24 18.png",
    "shop_iphone-15_17_24 10.18.16.png",
    "shop_iphone-15_17_24 2027-01-09 at 10.18.16.png",
    "store_iphone-15_17_24 - Kopie.png",
    "old shop_iphone-15_17_24.png",
  )
  expect guessed(rows, [], name) == "shop_iphone-15_17_24.png"
  expect guessed(rows, ["18", "16"], "Shop iPad 12.9.png") == "shop_ipad-12-9.png"
  expect guessed(rows, ["18", "16"], "shop_iphone-15 10.17.24 AM.png") == "shop_iphone-15.png"
  expect guessed(rows, ["18", "16"], "shop_iphone-15 iOS 17.png") is none
}

test "a number may follow its setting's name, and is unclear if it could be a copy's" {
  var kit = Kit()
  add(edit kit, "Device", 1, ["iPhone", "iPad"])
  add(edit kit, "iOS", 1, ["18", "17", "9"])
  namer = Namer(kit, with_usual(kit, ["18"]))
  for name in ["shop_ipad_ios-17.png", "Shop iPad iOS 17.png"] {
    expect resembled_shot(namer, name) == ids_of(kit, ["iPad", "17"])
  }

  expect guess(namer, each("shop_ipad 17.png", "shop_ipad-9.png")) == :unclear
  expect resembled_shot(namer, "shop_ipad 2.png") == ids_of(kit, ["iPad", "18"])
}

test "the kit's name isn't taken for an option, or an option for a mark" {
  expect guessed([["Off", "Shop"], ["Off", "On"]], ["Off"], "shop_off@2x.png") is none
  expect guessed([["Draft", "Final"], ["Draft", "Final"]], ["Draft"], "shop_final.png") is none
  expect guessed([["Off", "iPad 2"], ["On", "iPad"]], [], "shop_off_ipad-2.png") is none
}

test "any name can be read" (parts: List<Text>) {
  name = parts.join(each("_", " 10.", "-12-", "(1)", "@", " home_", "é"))
  _ = in_shop("{each("", "shop_")}{name}.png", prefix: each("Shop", ""))
}

test "no word counts for two settings" {
  themes: List<List<Text>> = [["Home", "Dark mode"], ["Light", "Dark"]]
  expect guessed(themes, ["Light"], each("shop_dark-mode@2x.png", "shop_dark-mode_light.png"))
    == "shop_dark-mode.png"
  expect guessed(themes, ["Light"], "shop_dark-mode_edited.png") is none
  expect guessed([["Off", "On"], ["Off", "On"]], ["Off"], "shop_on.png") is none
}

// Under an earlier name, a file that spells a shot in full is that shot's, so this one is short.
test "an option in the kit's earlier name isn't taken for the shot's" {
  expect in_shop("ipad-kit_sign-in.png") is none
}

test "a full name among other words is still its shot's" {
  rows: List<List<Text>> = [["Light", "Dark"], ["Light", "Dark"]]
  name = each("old dark-ui_light_dark.png", "Dark-UI Light Dark.png", "light_dark edited.png")
  expect guessed(rows, [], name, prefix: "Dark UI") == "dark-ui_light_dark.png"
}

test "a name of the kit's words is unclear if it has too few, too many or a shared one" {
  var kit = Kit()
  for labels in [["Home", "Cart"], ["Off", "On"], ["Off", "On"]] {
    add(edit kit, "Setting", 1, labels.map(label => Text(label)))
  }

  namer = Namer(kit, Naming { prefix: "Shop" })
  unclear = each(
    "shop_home.png",
    "Shop Home (2).jpg",
    "Home - Shop.png",
    "shop_home_on-1.png",
    "shop_home_on_on_on.png",
    "shop_home_cart_on_off@2x.png",
    "shop_on_off_home.png",
  )
  expect guess(namer, unclear) == :unclear
  for picture in ["shop.png", "Home.png", "shop_home_french.png", "localhost_shop_home.png"] {
    expect guess(namer, picture) == :unknown
  }
}

test "an underscore parts two options that could be read as one" {
  rows: List<List<Text>> = [["Phone", "Phone wide"], ["Narrow", "Wide"]]
  expect guessed(rows, ["Narrow"], "shop_phone_wide@2x.png") == "shop_phone_wide.png"
  expect guessed(rows, ["Narrow"], "shop_phone-wide@2x.png") == "shop_phone-wide.png"
}

// Every setting's options are numbered from 0, so only their order tells them apart.
test "a shot's old name, or its new one with a mark, leads to that shot" (
  sample: Sample,
  style: Style,
) {
  kit = without_rules(sample.kit())
  naming = style.naming(kit)
  if naming.usual.is_empty() { return }
  (namer, long) = (Namer(kit, naming), Namer(kit, Naming { ..naming, usual: [] }))
  for shot in required_shots(kit) {
    expect resembled_shot(namer, long.name(shot)) == shot
    for ending in ["@2x.png", " (1).png", ".jpg"] {
      expect resembled_shot(namer, namer.name(shot).replace(".png", ending)) == shot
    }
  }
}

test "a name with an unknown part is only a near miss if it mentions every setting" (
  parts: List<Text>,
) {
  name = "shop_{"q".repeat(9)}_{parts.join(each("_", "-", " ipad ", "("))}.png"
  rows = [("home", "sign-in"), ("phone", "ipad"), ("english", "arabic")]
  mentions_each = rows.all(((a, b)) => slug(name).contains(a) or slug(name).contains(b))
  expect mentions_each or in_shop(name) is none
}

expect in_shop("shop_unheard-of_ ipad shop_.png") is none
expect in_shop("English_Home_Phone_unheard-of.png") == "shop.png"
