import ./helpers { cell, sample_policy }

fn policy_of(districts: [Text], age_bands: [Text]) -> Policy {
  Policy.new(Terms { threshold: 5, districts: copy districts, age_bands: copy age_bands })
}

test "every way to write a group gives the same group" {
  districts = each("all", " ALL ", "North;South;East", "east; NORTH ;South")
  ages = each("all", "0+", "0-64;65+", "65+; 0-17; 18-64")
  expect sample_policy().read_group(districts, ages) == cell([0, 1, 2], [0, 1, 2], 0).group
}

test "a group has just the districts and bands that it names" {
  policy = sample_policy()
  expect policy.read_group("East;North", "0-17;65+") == cell([0, 2], [0, 2], 0).group
  expect policy.read_group("South", "18+") == cell([1], [1, 2], 0).group
  expect policy_of(["A"], ["0", "1-4"]).read_group("A", "0") == cell([0], [0], 0).group
}

test "an accent can be typed in either way" {
  expect policy_of(["A", "Orl\u{e9}ans"], ["0+"]).read_group("ORLE\u{301}ANS", "all")
    == cell([1], [0], 0).group
}

test "a group that the policy can't place is refused" {
  policy = sample_policy()
  expect policy.read_group("Nrth", "all") fails :unknown_district("Nrth")
  expect policy.read_group(each("", "North;"), "all") fails :unknown_district("")
  expect policy.read_group("North;north", "all") fails :repeated_district("north")
  expect policy.read_group("North", "0-64;18+") fails :repeated_ages("18+")
  expect policy.read_group("North", each("0-16", "1-17", "65-99", "17")) fails :not_whole_bands(_)
}

test "ages that aren't a range are refused" {
  ages = each("", "adults", "18-17", "0-", "-17", "+", "0-17-64", "99999999999999999999+")
  expect sample_policy().read_group("North", ages) fails :bad_ages(_)
}

test "a policy's districts have to be distinct, and possible to name in a table" {
  expect policy_of(["North", " north"], ["0+"]) fails :repeated_district(_)
  expect policy_of([each("", " ", "All", "a;b", "a\nb")], ["0+"]) fails :bad_district_name(_)
  expect policy_of([], ["0+"]) fails :empty
}

test "an added district can be named, is part of all, and moves no other" {
  var policy = sample_policy()
  policy.add_district("West")
  policy.add_district("Central")
  expect policy.read_group("central;East", "65+") == cell([2, 4], [2], 0).group
  expect policy.read_group(each("all", "West;North;Central;South;East"), "0-17")
    == cell([0, 1, 2, 3, 4], [0], 0).group
}

test "a district isn't added again in another case, or with spaces or another form of accent" {
  var policy = sample_policy()
  policy.add_district("Orl\u{e9}ans")
  name = each("north", "East\u{a0}", "ORLE\u{301}ANS")
  expect policy.has_district(name)
  expect policy.add_district(name) fails :repeated_district(_)
  expect policy.district_count() == 4 and policy.version == 1
}

fn expect_added_as_if_set_up(name: Str) {
  var policy = policy_of(["North"], ["0+"])
  set_up = policy_of(["North", copy name], ["0+"]) catch problem {
    if problem is :repeated_district(_) {
      expect policy.has_district(name)
      expect policy.add_district(name) fails :repeated_district(_)
    } else {
      expect policy.has_district(name) fails :bad_district_name(_)
      expect policy.add_district(name) fails :bad_district_name(_)
    }

    return
  }

  expect not policy.has_district(name)
  policy.add_district(name)
  expect policy.read_group(name, "all") == set_up.read_group(name, "all")
}

test "a name can be added just when a new policy could have it" (name: Text) {
  expect_added_as_if_set_up(name)
}

test "odd names are added or refused as they would be in a new policy" {
  expect_added_as_if_set_up(each("", " ", "All", "all\u{a0}", "a;b", "a\nb", "NORTH", "=X", "a,b"))
}

test "a policy's age bands have no overlaps or gaps" {
  expect policy_of(["A"], ["0-9", each("5-14", "9-14", "11-14", "0-9")]) fails :band_out_of_step(_)
  expect policy_of(["A"], ["65+", "85+"]) fails :band_out_of_step("85+")
  expect policy_of(["A"], ["young"]) fails :bad_ages("young")
  expect policy_of(["A"], []) fails :empty
}

test "no text makes reading a group panic" (districts: Text, ages: Text) {
  _ = sample_policy().read_group(districts, "all") catch _ {}
  _ = sample_policy().read_group("all", ages) catch _ {}
}

test "a range is accepted just when it's a run of whole bands, and then has just those" {
  policy = policy_of(["A"], ["1", "2-4", "5-9", "10+"])
  band_of_age: [Size?] = [none, 0, 1, 1, 1, 2, 2, 2, 2, 2, 3, 3]
  first = each(0..=11)
  for last in first..=12 {
    is_open = last == 12
    ages = if is_open { "{first}+" } else { "{first}-{last}" }
    if first is 1 | 2 | 5 | 10 and (is_open or last is 1 | 4 | 9) {
      bands = Set.of(band_of_age[first..min(last + 1, 12)].filter_map(band => band))
      expect policy.read_group("A", ages) == cell([0], bands.keys(), 0).group
    } else {
      expect policy.read_group("A", ages) fails :not_whole_bands(_)
    }
  }
}
