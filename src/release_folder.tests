fn expect_names_read_back(number: Size) {
  expect number_in(release_name(number), "release-") == number
  expect number_in(withdrawal_name(number), "withdrawal-") == number
  expect number_in(district_name(number), "district-") == number
  expect number_in(district_name(number), "release-") is none
  expect number_in(release_name(number), "withdrawal-") is none
  expect number_in(withdrawal_name(number), "release-") is none
}

test "a file's name gives back its number" (number: Size) { expect_names_read_back(number) }

test "names still work once a number outgrows their padding" {
  expect_names_read_back(each(1, 999_999, 1_000_000, 1_000_001))
}

test "other files aren't taken for releases" {
  name = each(policy_name, "release-.json", "release-000001.json~", "release-000001 copy.json")
  expect number_in(name, "release-") is none
}
