expect outline("Shop_Sign In 10:15", finds_stamps: false) == "shop_sign-in-10.15_"
expect outline("Shop 2027-01-09", finds_stamps: true) == "shop-2027.01.09_"
expect outline("Shop 2027-01-09", finds_stamps: false) == "shop-2027-01-09_"

test "an option's word may span any signs, but never ends inside a number" {
  known: List<Word> = ["sign-in", "ipad-12-9", "10"]
  expect terms("sign_in__ipad-12.9-10.15_", known) == [
    Term { text: "sign-in", is_option: true, ends_part: true },
    Term { text: "ipad-12-9", is_option: true, ends_part: false },
    Term { text: "10.15", is_option: false, ends_part: true },
  ]
}
