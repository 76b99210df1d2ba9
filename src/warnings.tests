import ./samples { district_of }

test "a dead end is a name that only one path mentions" {
  district = district_of(
    ["Amba,1,", "Alone,1,"],
    ["Amba,Ford,5,road", "Ford,Market,5,road", "Ford,Ambaa,5,road"],
    ["Hall,Market,yes,yes,5"],
  )
  expect dead_ends(district) == ["Ambaa"]
  expect dead_ends(district_of(["Amba,1,"], ["Ambaa,Amba,5,road"], [])) == ["Ambaa"]
}
