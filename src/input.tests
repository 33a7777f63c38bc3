import ./samples { owns, region }

const register_header = "song,publisher,share,rights,territories,from,to\n"

fn register_mistake(row: Str) -> Text {
  _ = read_register(register_header + row) catch e { return e.message }
  "none"
}

test "a register is read as a spreadsheet saves it" {
  text = "\u{feff}Title, Song ,Publisher,Rights,Territories,From,To,Share\r\n"
    + "Rain,T1, Ash ,all,WORLD,,,33.3333\r\n"
    + ",,,,,,,\r\n"
    + "Rain,T1,\"Elm, Inc.\",sync,\"US, CA\",1970-01-02,1970-01-02,120\r\n"
  expect read_register(text) == Map.of_pairs([
    ("T1", [owns("Ash", 33.3333), owns("Elm, Inc.", 120, region("US CA", "sync", 1, 1))]),
  ])
}

test "each mistake in a register is reported with its line" {
  expect register_mistake("T1,Ash,50,all,WORLD,2024-01-02,2024-01-01")
    == "the claim ends before it begins, on line 2"
  expect register_mistake("T1,Ash,900000000000000,all,US,,\n".repeat(2))
    == "the shares are too large to add up, on line 3"
  expect read_register("song,publisher,share\n") fails Mistake {
    message: "there's no column named rights, on line 1",
  }

  expect read_register("") fails Mistake { .. }
}

test "a bad cell is reported with its column" {
  expect register_mistake("T1, ,50,all,US,,") == "publisher: can't be blank, on line 2"
  expect register_mistake("T1,Ash,-1,all,US,,") == "share: can't be negative, on line 2"
  expect register_mistake("T1,Ash,{each("", "50%", "1.00001")},all,US,,").starts_with("share: ")
  expect register_mistake("T1,Ash,50,radio,US,,").starts_with("rights: ")
  expect register_mistake("T1,Ash,50,all,{each("", "UK")},,").starts_with("territories: ")
  expect register_mistake("T1,Ash,50,all,US,{each("2023-02-30", "1/2/23")},").starts_with("from: ")
}
