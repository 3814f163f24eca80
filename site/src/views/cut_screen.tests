import test_tabs { css, open_tab }
import ../testing/page { open_with_one_part_each }

with test_tabs

test "the cut list is what's needed less what's salvaged, board by board" {
  tab = open_with_one_part_each()
  tab.click("Cut list")
  expect tab.texts(css("h1")) == ["99 pieces still to cut"]
  expect tab.texts(css("tbody tr:has(td + td)")) == [
    "SR Right side 18 mm Oak 2000 × 580 lengthwise L1 W2 10 12 8 4",
    "TB Top and bottom 18 mm Oak 864 × 580 lengthwise L1 4 24 16 8",
    "DV Divider 18 mm Oak 1400 × 400 lengthwise L1 4 12 6 6",
    "HS Hat shelf 18 mm Oak 862 × 540 lengthwise L1 0 12 9 3",
    "SS Small shelf 18 mm Oak 421 × 400 lengthwise L1 0 24 0 24",
    "PL Plinth 18 mm Oak 864 × 80 lengthwise L1 0 12 10 2",
    "DF Drawer front 18 mm Oak 417 × 180 lengthwise L1 L2 W1 W2 1 24 0 24",
    "DS Drawer side 16 mm White 380 × 140 any L2 4 48 32 16",
    "BK Back 6 mm HDF 1910 × 890 any none 0 12 0 12",
  ]

  // The oak is 4.64 + 4.009 + 3.36 + 1.396 + 4.042 + 0.138 + 1.801.
  expect tab.texts(css(".stats div")) == [
    "18 mm Oak 19.39 m² 71 pieces",
    "16 mm White 0.85 m² 16 pieces",
    "6 mm HDF 20.40 m² 12 pieces",
  ]
}

test "the download has the numbers to cut, including any that replace scrapped pieces" {
  tab = open_with_one_part_each()
  tab.click("10 × FS Filler strip → PL Plinth")
  tab.type("Pieces to move", "3")
  tab.click("Move to Scrap")
  tab.click("Cut list")
  tab.click("Download CSV")
  expect tab.downloads()[0].text().contains("\nPL,Plinth,5,Oak,864,80,18,lengthwise,L1,\r\n")
}
