expect SeedList.read("12,3,40,3")?.seeds == [12, 3, 40, 3]

test "a list is written in plain decimal" {
  list = SeedList.read("18446744073709551615,0,007") else panic("it was refused")
  expect "{list}" == "18446744073709551615,0,7"
}

test "any list is read back as it was" (list: SeedList) { expect SeedList.read("{list}") == list }

test "an empty list or entry is refused" {
  expect SeedList.read(each("", ",", ",1", "1,", "12,,3")) is none
}

test "an entry that isn't a seed is refused" {
  entry = each(" 2", "2 ", "+2", "-0", "-2", "2.0", "2-4", "0x2", "two", "18446744073709551616")
  expect SeedList.read("1,{entry}") is none
}

test "a list has at most 100 seeds" {
  expect SeedList.read("1" + ",1".repeat(99))?.seeds == List.filled(100, u64(1))
  expect SeedList.read("1" + ",1".repeat(100)) is none
}
