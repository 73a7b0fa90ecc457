test "forms are found as a Map finds them, however long they are" (sizes: List<u8>) {
  var table = FormTable.new(), plain = Map<Text, u32>()
  for number, size in sizes {
    form = "{"x".repeat(size % 20)}{number % 7}"
    expect table.find(form) == plain.get(form).map(found => found)
    table.add(form, u32(number))
    _ = plain.get_or_insert(form, u32(number))
  }

  for form, number in plain { expect table.find(form) == number }
}

test "forms that all want the same slot are still found, before and after the table grows" {
  var table = FormTable.new(), large = FormTable.new()
  large.slots = List.filled(256, Slot {})
  rivals = List.filled_by(20_000, n => "w{n}").filter(form => large.home_of(Key.of(form)) == 255)
  expect rivals.size > max_probes
  for number, form in rivals { table.add(form, u32(number)) }
  expect not table.others.is_empty()
  for number, form in rivals { expect table.find(form) == u32(number) }

  for n in 0..1000 { table.add("v{n}", u32(n)) }
  for number, form in rivals { expect table.find(form) == u32(number) }
}
