// Whole days of work, each on its own catalog. These are the owner's worked examples.
import server/scenarios { run_command, write_file }
import ./helpers {
  expect_no_undo, expect_partial_unconfirm, expect_refusal, list_places, print_sheets, register,
  shelf, with_lists,
}

with scenarios

test "a day on which jam's label is lost, and tea's is confirmed by mistake" {
  with_lists(() => {
    write_file(
      "two",
      "sku,price,name,aisle,bay,shelf\ntea,5.00,Green tea,1,1,1\njam,3.00,Plum jam,1,4,2\n",
    )
    write_file("today", "sku,price\ntea,6.00\njam,3.50\n")
    expect shelf("init two") == "The register has 2 items.\n"
    expect shelf("change today")
      == "In the register: 0 prices\nHeld back: 2 increases\nTo print: 2 labels\n"
    expect shelf("reprint 0-02C")
      == "0-02C  jam  outdated; register 3.00; print its label for 3.50\n"
    expect print_sheets() == "1-01K 1-02L"
    expect shelf("confirm S1J") == """
      1-01K  tea  register 6.00
      1-02L  jam  register 3.00; 3.50 is held until you discard 0-02C

      """
    expect_no_undo("1-02L 0-02C", "0-02C: sheet 0 is what hung at init")
    expect shelf("unconfirm 1-01K") == "1-01K  tea  register 5.00; hang 1-01K for 6.00\n"
    expect shelf("status") == """
      Held back: 2 increases
      To print: 0 labels
      To hang: 1 sheet
        S1J in aisle 1: 1 label
      Might be hanging, to find and discard: 1 label
        0-02C  jam  Plum jam  3.00  aisle 1, bay 4, shelf 2  holds back 3.50

      """
  })
}

test "a promotion in which tea's display ends while its increase is held" {
  with_lists(() => {
    write_file(
      "promotion",
      """
        sku,price,name,aisle,bay,shelf
        tea,4.00,Green tea,1,1,1
        jam,3.00,Plum jam,1,4,2
        tea,4.00,Green tea,9,1,1
        """,
    )
    expect shelf("init promotion") == "The register has 2 items.\n"
    list_places("jam,9,1,2\ntea,9,1,1")
    expect shelf("place places") == "Added: 1 display\nTo print: 1 label\n"
    write_file("today", "sku,price\ntea,5.00\n")
    expect shelf("change today")
      == "In the register: 0 prices\nHeld back: 1 increase\nTo print: 3 labels\n"
    expect run_command("s print").stdout == """
      SHEET 1: aisle 1, 1 label
      +-------------------------------------+
      | Green tea                           |
      |                                5.00 |
      | SKU tea                             |
      | aisle 1, bay 1, shelf 1       1-01K |
      |                                     |
      +-------------------------------------+
      Bin each label that you take down. When these are all up, confirm S1J.
      \u{c}SHEET 2: aisle 9, 2 labels
      +-------------------------------------+-------------------------------------+
      | Green tea                           | Plum jam                            |
      |                                5.00 |                                3.00 |
      | SKU tea                             | SKU jam                             |
      | aisle 9, bay 1, shelf 1       2-01U | aisle 9, bay 1, shelf 2       2-02V |
      |                                     |                                     |
      +-------------------------------------+-------------------------------------+
      Bin each label that you take down. When these are all up, confirm S2T.
      \u{c}
      """
    expect shelf("confirm S1J") == "1-01K  tea  register 4.00; hang 2-01U for 5.00\n"
    list_places("tea,9,1,1\njam,7,1,1")
    expect shelf("unplace places") == "Ended: 1 display\nTo take down: 2 labels\n"
    expect shelf("status") == """
      Held back: 1 increase
      To print: 0 labels
      To hang: 1 sheet
        S2T in aisle 9: 1 label
      Might be hanging, to find and discard: 2 labels
        0-03D  tea  Green tea  4.00  aisle 9, bay 1, shelf 1  holds back 5.00
        2-01U  tea  Green tea  5.00  aisle 9, bay 1, shelf 1

      """
    expect shelf("discard 0-03D") == "0-03D  tea  outdated; register 5.00\n"
  })
}

test "a mistyped list, whose cut for tea and increase and name for jam are cancelled" {
  with_lists(() => {
    write_file(
      "shelves",
      """
        sku,price,name,aisle,bay,shelf
        tea,5.00,Green tea,1,1,1
        jam,3.00,Plum jam,1,4,2
        tea,5.00,Green tea,9,1,1
        oat,2.00,Oats,1,2,1
        """,
    )
    write_file(
      "today",
      """
        sku,price,name,aisle,bay,shelf
        tea,0.50,,,,
        jam,35.00,Plum jma,,,
        oat,1.80,,,,
        fig,4.00,Dried figs,1,3,1
        """,
    )
    expect shelf("init shelves") == "The register has 3 items.\n"
    expect shelf("change today")
      == "In the register: 3 prices\nHeld back: 1 increase\nTo print: 5 labels\n"
    expect_refusal(
      "cancel tea fig",
      "can't cancel SKU fig: it has no confirmed label in aisle 1, bay 3, shelf 1",
    )

    write_file("again", "sku,price\ntea,5.00\n")
    expect shelf("change again")
      == "In the register: 0 prices\nHeld back: 1 increase\nTo print: 5 labels\n"
    expect shelf("cancel tea jam")
      == "tea (Green tea): register 5.00\njam (Plum jam): register 3.00\n"
    expect register() == "5.00 3.00 1.80 4.00"
    expect shelf("cancel jam") == "jam (Plum jam): register 3.00\n"
    expect shelf("status") == """
      Held back: 0 increases
      To print: 2 labels
      To hang: 0 sheets
      Might be hanging, to find and discard: 0 labels

      """

    write_file("next", "sku,price\ntea,4.50\njam,3.00\n")
    expect shelf("change next")
      == "In the register: 2 prices\nHeld back: 0 increases\nTo print: 4 labels\n"
  })
}

test "a day with SKU 007, an Arabic name, a long one, a cancel and a partial unconfirm" {
  with_lists(() => {
    write_file(
      "shelves",
      """
        sku,price,name,aisle,bay,shelf
        tea,5.00,Green tea,1,1,1
        jam,3.00,Plum jam,1,4,2
        007,5.00,Olive oil,2,1,1
        """,
    )
    expect shelf("init shelves") == "The register has 3 items.\n"
    write_file("sheet", "sku,price,name,aisle,bay,shelf\ntea,4.00,,,,\n7,4.00,Olive oil,2,1,1\n")
    expect_refusal("change sheet", "SKU 7 is new, but differs from SKU 007 only by leading zeros")

    tea = "\u{634}\u{627}\u{64a}"
    oil = "Organic extra virgin olive oil cold pressed 500ml"
    write_file("today", "sku,price,name\ntea,6.00,{tea}\njam,35.00,\n007,4.00,{oil}\n")
    expect shelf("change today")
      == "In the register: 1 price\nHeld back: 2 increases\nTo print: 3 labels\n"

    // Each ! stands for a border with a left-to-right mark before it.
    expect run_command("s print").stdout
      == """
        SHEET 1: aisle 1, 2 labels
        +-------------------------------------+-------------------------------------+
        ! {tea}                                 ! Plum jam                            !
        !                                6.00 !                               35.00 !
        ! SKU tea                             ! SKU jam                             !
        ! aisle 1, bay 1, shelf 1       1-01K ! aisle 1, bay 4, shelf 2       1-02L !
        !                                     !                                     !
        +-------------------------------------+-------------------------------------+
        Bin each label that you take down. When these are all up, confirm S1J.
        \u{c}SHEET 2: aisle 2, 1 label
        +-------------------------------------+
        | Organic extra virgin...ressed 500ml |
        |                                4.00 |
        | SKU 007                             |
        | aisle 2, bay 1, shelf 1       2-01U |
        |                                     |
        +-------------------------------------+
        Bin each label that you take down. When these are all up, confirm S2T.
        \u{c}
        """.replace("!", "\u{200e}|")

    expect shelf("cancel jam") == "jam (Plum jam): register 3.00\n"
    expect shelf("confirm S1J") == """
      1-01K  tea  register 6.00
      S1J: left out 1-02L, which was cancelled. To include it, give its own code.

      """
    expect shelf("discard 1-02L") == "1-02L  jam  outdated; register 3.00\n"
    expect_partial_unconfirm(
      "S1J",
      taken_back: "1-01K  tea  register 5.00; hang 1-01K for 6.00\n",
      left_out: "1-02L (SKU jam, aisle 1, bay 4, shelf 2)",
    )
  })
}

test "a day on which one sheet has a confirmed, a lost and a cancelled label" {
  with_lists(() => {
    write_file(
      "export",
      "Name, SKU ,Aisle,Bay,Shelf,Price,Supplier\r\n"
        + "Green tea,tea,1,1,1,5,Leaf\r\n"
        + "\"Jam, plum\",jam,1,4,2,3.00,\r\n"
        + "Oats,oat,1,2,1,2.00,\r\n"
        + "Dried figs,fig,1,3,1,4.00,\r\n"
        + "Green tea,tea,9,1,1,5.00,Leaf\r\n",
    )
    expect shelf("init export") == "The register has 4 items.\n"
    write_file("today", "Price,SKU\n6,tea\n3.5,jam\n1.80,oat\n40,fig\n")
    expect shelf("change today")
      == "In the register: 1 price\nHeld back: 3 increases\nTo print: 5 labels\n"
    expect run_command("s print").stdout == """
      SHEET 1: aisle 1, 4 labels
      +-------------------------------------+-------------------------------------+
      | Green tea                           | Oats                                |
      |                                6.00 |                                1.80 |
      | SKU tea                             | SKU oat                             |
      | aisle 1, bay 1, shelf 1       1-01K | aisle 1, bay 2, shelf 1       1-02L |
      |                                     |                                     |
      +-------------------------------------+-------------------------------------+
      | Dried figs                          | Jam, plum                           |
      |                               40.00 |                                3.50 |
      | SKU fig                             | SKU jam                             |
      | aisle 1, bay 3, shelf 1       1-03M | aisle 1, bay 4, shelf 2       1-04N |
      |                                     |                                     |
      +-------------------------------------+-------------------------------------+
      Bin each label that you take down. When these are all up, confirm S1J.
      \u{c}SHEET 2: aisle 9, 1 label
      +-------------------------------------+
      | Green tea                           |
      |                                6.00 |
      | SKU tea                             |
      | aisle 9, bay 1, shelf 1       2-01U |
      |                                     |
      +-------------------------------------+
      Bin each label that you take down. When these are all up, confirm S2T.
      \u{c}
      """
    expect shelf("cancel fig") == "fig (Dried figs): register 4.00\n"
    expect shelf("reprint 1-02l") == "1-02L  oat  register 1.80; print its label for 1.80 again\n"
    expect shelf("confirm 1-01k s1j") == """
      1-01K  tea  register 5.00; hang 2-01U for 6.00
      1-04N  jam  register 3.50
      S1J: left out 1 label already confirmed or discarded. To include one, give its own code.
      S1J: left out 1-02L, which was reported lost. To include it, give its own code.
      S1J: left out 1-03M, which was cancelled. To include it, give its own code.

      """
    expect run_command("s print").stdout == """
      SHEET 3: aisle 1, 1 label
      REPRINT of 1 label. If an earlier copy turns up, bin it and discard its code.
      +-------------------------------------+
      | Oats                                |
      |                                1.80 |
      | SKU oat                             |
      | aisle 1, bay 2, shelf 1       3-01C |
      | REPRINT of 1-02L                    |
      +-------------------------------------+
      Bin each label that you take down. When these are all up, confirm S3B.
      \u{c}
      """
    expect shelf("show tea") == """
      tea (Green tea): register 5.00; hang 2-01U for 6.00
        0-05F  5.00  aisle 9, bay 1, shelf 1  confirmed
        1-01K  6.00  aisle 1, bay 1, shelf 1  confirmed
        2-01U  6.00  aisle 9, bay 1, shelf 1  unconfirmed
      Display: aisle 9, bay 1, shelf 1

      """
  })
}
