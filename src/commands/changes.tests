// Taking a list of price changes.
import server/scenarios { read_file, write_file }
import ./helpers { catalog, expect_refusal, register, shelf, with_lists, with_store }

with scenarios

test "cuts reach the register at once, and increases don't" {
  with_store(() => {
    expect read_file("s/register.csv") == "sku,price\ntea,5.00\njam,3.00\noat,2.00\n"
    expect shelf("change monday")
      == "In the register: 2 prices\nHeld back: 1 increase\nTo print: 3 labels\n"
    expect register() == "4.00 3.00 1.80"
  })
}

test "one bad row refuses the whole list" {
  with_store(() => {
    write_file("list", "sku,price\ntea,1\nteb,1\n")
    expect_refusal("change list", "SKU teb is new, so it needs a name, aisle, bay and shelf")
    write_file("list", "sku,price\ntea,1\njam,-1\n")
    expect_refusal("change list", `"list": price: can't be negative, on line 3`)
    expect_refusal("change nothing", `"nothing": no such file or folder`)
  })
}

test "a list is refused if a spreadsheet has turned 007 into 7" {
  with_lists(() => {
    write_file("shelves", "{catalog}\n007,5.00,Olive oil,2,1,1\n")
    _ = shelf("init shelves")
    row = each("7,4.00,Olive oil,2,1,1", "7,4.00,,,,")
    write_file("list", "sku,price,name,aisle,bay,shelf\ntea,4.00,,,,\n{row}\n")
    expect_refusal("change list", "SKU 7 is new, but differs from SKU 007 only by leading zeros")
  })
}
