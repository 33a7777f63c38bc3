import ./sample_files { register_in, sales_in }

test "a sale gets no warning if just one register has its seller and its song" {
  listed = sales_in(["2024-01-01,Ash,Elm,Rain,all,US"]).listed
  known = register_in(["Rain,Ash,50,all,US,,"])
  other = register_in(["Dust,Oak,50,all,US,,"])
  expect all_warnings(known, other, listed, []).is_empty()
  expect all_warnings(other, known, listed, []).is_empty()
  expect all_warnings(other, other, listed, []).size == 2
}

test "a name that's in several sales gets one warning, where it's first listed" {
  listed = sales_in([
    "2024-03-01,Yew,Elm,Snow,all,US",
    "2024-02-01,Fir,Elm,Snow,all,US",
    "2024-01-01,Yew,Elm,,all,US",
  ]).listed
  expect all_warnings(Map(), Map(), listed, []) == [
    "neither register has the seller Yew",
    "neither register has the sold song Snow",
    "neither register has the seller Fir",
  ]
}
