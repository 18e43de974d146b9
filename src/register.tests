test "a name is listed once, and has to be spelled that way afterward" {
  var units = Register<Int>.new(:unit)
  units.add("SN1", 7)
  expect units.add(each("SN1", "sn1", " SN1\u{a0}"), 8) fails :duplicate(:unit, _)
  expect units.get("SN1") == 7
  expect units.get("sn1") fails :unknown(:unit, "sn1")
}

test "a name has to be printable" {
  expect check_name(:unit, each("", " ", "a\nb", "a\tb", "a\u{1b}b")) fails :bad_name(:unit)
}
