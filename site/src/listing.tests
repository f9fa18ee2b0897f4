fn file_names(text: Str) -> List<Text> { Listing.of_text(text).names }

fn whole_names(text: Str) -> List<Text> { Listing.of_text(text).whole_names }

test "plain lists, columns and quotes" {
  expect file_names("a.png\r\n\r\n  b.PNG \nnotes.txt\n.DS_Store\n._a.png") == ["a.png", "b.PNG"]
  expect file_names("a.png  b.jpg\t'c d.png' e.webp*") == ["a.png", "b.jpg", "c d.png", "e.webp"]
  expect file_names(`["a.png", "b.png"],c.png;d.png`) == ["a.png", "b.png", "c.png", "d.png"]
}

test "long listings" {
  listing = """
    total 48
    -rw-r--r--@ 1 ada  staff  20481 Jan 18 10:02 a.png
    -rw-r--r-- 1 ada ada 20K Jan  8  2026 Copy of b.png
    -rw-r--r-- 1 ada ada 204 2027-01-08 10:02:11.5 +0100 c.png
    01/08/2027  10:02 AM            20,481 d.png
    -a----          1/8/2027  10:02 AM          20481 e.png
    08.01.2027  10:02    <DIR>          old
    """
  expect file_names(listing) == ["a.png", "Copy of b.png", "c.png", "d.png", "e.png"]
}

test "a time zone or a size is never part of a name, and a name's own number always is" {
  listing = """
    -rw-r--r-- 1 ada ada 204 2027-01-08 10:02:11.5 -0500 a.png
    08/01/2027  10:02            20\u{a0}481 b.png
    08.01.2027  10:02            20'481 c.png
    -rw-r--r-- 1 ada ada 204 Jan 18 10:02 01 d.png
    │   01 e.png
    """
  expect file_names(listing) == ["a.png", "b.png", "c.png", "01 d.png", "01 e.png"]
}

test "paths and trees" {
  expect file_names("/Users/ada/My Kit/a.png\n./dark/b.png") == ["a.png", "b.png"]
  expect file_names(`"C:\Kit 2\a.png" /kit/Copy\ of\ b.png`) == ["a.png", "Copy of b.png"]
  expect file_names("├── a.png\n│\u{a0}\u{a0} └── b.png\n|   `-- c.png\n- d.png")
    == ["a.png", "b.png", "c.png", "d.png"]
}

test "a name that's nearly right is kept as it is" {
  for name in [
    "a (1).png",
    "a copy.png",
    "01 a.png",
    "_a.png",
    "a.png.png",
    "Screenshot 2027-01-08 at 10.02.11 AM.png",
  ] {
    expect file_names(name) == [Text(name)]
  }

  expect file_names("a.png.bak").is_empty()
}

test "a screenshot's own time stays in the name that a script gets" {
  before = each(columns + local_columns())
  for ending in ["10:15:01.png", "1:02:11 PM.png", "10:15:01 (2).png", "1:02:11 am (2).png"] {
    expect whole_names("{before}Shot 2027-01-09 {ending}") == ["Shot 2027-01-09 {ending}"]
  }

  expect whole_names("{before}a.png") == ["a.png"]
}

test "any text can be pasted" (text: Text) {
  _ = file_names("{text}.png {text}")
  _ = whole_names("{text}.png {text}")
  expect file_names("{text}\na_b.png").last() == "a_b.png"
}

const columns: List<Text> = [
  "",
  "├── ",
  "│   └── ",
  "│   ",
  "|   ",
  "├── [ 20K]  ",
  "notes.txt  ",
  "old\t",
  "20\t./dark/",
  "-rw-r--r--@ 1 ada  staff  20481 Jan 18 10:02 ",
  "-rw-r--r--@ 1 ada  staff  20481 Jan  8 10:02:11 2027 ",
  "-rw-r--r-- 1 ada ada 20K Jan  8  2026 ",
  "-rw-r--r-- 1 ada ada 20K 18 janv.  2026 ",
  "-rw-r--r-- 1 ada ada 20K 18. Jan 2026  ",
  "-rw-r--r-- 1 ada ada 204 2027-01-08 10:02 ",
  "1/8/2027 10:02 PM 20,481 ",
]

// What ls --full-time and dir put before a name, around the world.
fn local_columns() -> List<Text> {
  var found = List<Text>()
  for zone in ["+0000", "+0530", "-0800"] {
    found.push("-rw-r--r-- 1 ada ada 204 2027-01-08 10:02:11.500000000 {zone} ")
  }

  for time in ["01/08/2027  10:02 AM", "08.01.2027  10.02", "2027-01-08  오전 10:02"] {
    for separator in ["", ",", ".", "'", "’", " ", "\u{a0}", "\u{202f}"] {
      for size in ["0", "20_481", "1_020_481"] {
        found.push("{time}         {size.replace("_", separator)} ")
      }
    }
  }

  found
}

test "whatever columns come before a name, it's read back whole" {
  before = each(columns + local_columns())
  for name in [
    "a_b.png", "2x_404.png", "404.png", "01 a.png", "7 a.png", "Copy of a.png", "_a.png",
  ] {
    expect file_names("{before}{name}") == [Text(name)]
  }
}
