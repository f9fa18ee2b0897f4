test is_copy_number {
  "1234", :last_in_brackets => true
  "12", :last_after_space   => true
  "123", :last_after_space  => false
  "2", :last_after_dash     => true
  "17", :last_after_dash    => false
  "123", :in_brackets       => true
  "2022", :in_brackets      => false
  "12", :among_words        => true
  "123", :among_words       => false
  "v2", :among_words        => false
}

test "a lone word's number is only a copy's if the kit has no name" {
  expect without_last_mark(each("shop 2", "shop-2"), kit_has_name: true) is none
  expect without_last_mark(each("home 2", "home-2"), kit_has_name: false) == "home"
  expect without_last_mark("shop_home_2", kit_has_name: each(true, false)) is none
}
