expect parse_prices("sku,price\n007,1.5\n") == [Change { sku: "007", price: 1.50 }]

test "a spreadsheet's export is read, whatever the order of its columns" {
  text = "\u{feff}Price, SKU ,Note,Name,Aisle,Bay,Shelf\r\n2.49, a ,x,\"Tea, green\",3,2,1\r\n1,b,,,,,\r\n"
  expect parse_prices(text) == [
    Change {
      sku: "a",
      price: 2.49,
      name: "Tea, green",
      place: Place { aisle: 3, bay: 2, shelf: 1 },
    },
    Change { sku: "b", price: 1 },
  ]
}

test "a price is never rounded or guessed" {
  price = each("", "-1", "1.999", "$2", "\"1,50\"", "99999999999999999999")
  expect parse_prices("sku,price\na,1\nb,{price}\n") fails csv.RecordError {
    column: "price",
    line: 3,
    ..,
  }
}

test "text that would upset a printer is refused" {
  expect parse_prices("sku,price,name\na,1,\"x\u{c}y\"") fails csv.RecordError {
    column: "name",
    ..,
  }

  expect parse_prices("sku,price\n ,1") fails csv.RecordError { column: "sku", .. }
}

expect parse_prices(each("", "a,1\n", "sku,cost\n")) fails FormatError.no_price_header
expect parse_prices("sku,price,aisle\na,1,2") fails FormatError.partial_place(2)

test "a damaged list is read or refused" (position: u16, byte: u8) {
  var list = copy "sku,price,name,aisle,bay,shelf\na,1.25,\"Tea\",1,2,3\n".bytes
  list[Int(position) % list.size] = byte
  _ = parse_prices(list.utf8_lossy()) catch _ { return }
}

test "a list of places is read like a list of prices, and its other columns are ignored" {
  expect parse_places("\u{feff}Shelf,Bay,Aisle, SKU ,price\r\n1, 2 ,3, a ,x\r\n")
    == [Posting { sku: "a", place: Place { aisle: 3, bay: 2, shelf: 1 } }]
}

test "a place is never guessed" {
  row = each("b,,,", "b,1,2,", "b,1,2,-3", "b,1,2,x", " ,1,2,3")
  expect parse_places("sku,aisle,bay,shelf\na,1,2,3\n{row}\n") fails csv.RecordError { line: 3, .. }
}

expect parse_places(each("", "a,1,2,3\n", "sku,aisle,bay\n")) fails FormatError.no_place_header

test "the register file has what's charged, and not what's wanted" {
  var store = Store(parse_prices("sku,price,name,aisle,bay,shelf\na,5,A,1,1,1\n\"b,c\",5,B,1,1,1"))
  store.apply(parse_prices("sku,price\na,6\n\"b,c\",4.5"))
  expect register_file(store) == "sku,price\na,5.00\n\"b,c\",4.50\n"
}
