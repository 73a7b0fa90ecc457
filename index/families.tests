test "a head has its other forms once each, as listed, and a form has none" {
  all = Families.new([Family { head: "Go", forms: ["went", "go", "GOES", "goes", "Went"] }])
  expect all.forms_of("go") == ["went", "goes"]
  expect all.forms_of(each("went", "stop")).is_empty()
}
