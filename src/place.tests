test "a place reads as it would in code" {
  boats = Place {}.then(:field("boats"))
  expect "{Place {}}" == "(state)"
  expect "{boats.then(:item(3)).then(:field("speed"))}" == "boats[3].speed"
  expect "{boats.then(:items(16, 31))}" == "boats[16 to 31]"
  expect "{boats.then(:fields("gull", "tern"))}" == "boats.(gull to tern)"
  expect "{boats.then(:field("a.b")).then(:field(""))}" == `boats."a.b".""`
  expect "{boats.then(:fields("a to b", "c_1"))}" == `boats.("a to b" to c_1)`
}

test "what's picked from a range replaces it" {
  expect Place {}.then(:items(0, 255)).then(:items(16, 31)).then(:item(17)).segments == [:item(17)]
}
