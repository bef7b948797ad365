import system { FakeDisk }

with Fs, Disk, FileInfo, FileControl = FakeDisk.new()

fn title_in(contents: [u8]) -> Text? {
  Fs.files["a.svg"] = copy contents
  read(io.open("a.svg")).map(title => title.utf8_lossy())
}

test "a sheet's title has its own number, and no other" (start: Text, number: Size, other: Size) {
  expect is_of_sheet(of_sheet(start, number, other), "{number}")
  expect is_of_sheet(of_sheet(start, number, other), "{other}") == (other == number)
}

test "no other ending is a sheet's" {
  title = each(
    "",
    "tray, sheet 2",
    "tray, sheet 2 of ",
    "tray, sheet 2 of three",
    "tray, sheet 2 of -3",
    "tray, sheet 2 of 3, edited",
    "tray, sheet 12 of 30",
    "datasheet 2 of 3",
  )

  expect not is_of_sheet(title, "2")
}

test "the title is the first, however another program has saved the file" {
  expect title_in("<svg>\n<title>a</title>\n<g><title>b</title></g></svg>") == "a"
  expect title_in("<?xml version=\"1.0\"?>\r\n<svg><title\r\n  id=\"t\">a</title></svg>") == "a"
  expect title_in("<svg><!-- <title>b</title> --><titles>c</titles><title>a</title>") == "a"
  expect title_in(concat(["<title>a</title>", [0xff, 0]])) == "a"
}

test "a file may have no title, or one that's cut off" {
  expect title_in(each("", "<", "old\n", "<svg></svg>", "<title", "<title>a", "<!-- <title>a<"))
    is none
}

test "a title is found wherever the file's chunks end" {
  padding = " ".repeat(each(4096, 65_536, 131_072) - each(0..28))
  expect title_in("<!--{padding}--><title>tray</title>") == "tray"
}
