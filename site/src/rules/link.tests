import ./faces { Face }

test "a link is the page's own address with the face and the number, and nothing else" {
  here = "https://stone.example/play/" + each("", "?from=mail", "#top?", "?face=child&puzzle=3#top")
  expect Link { face: :wolf, number: 41 }.text(here)
    == "https://stone.example/play/?face=wolf&puzzle=41"
}

// Links that have been sent can't be changed.
expect Face.all.map(face => Link { face, number: Number(face.first_seed) }.text("/")) == [
  "/?face=child&puzzle=20",
  "/?face=shepherd&puzzle=5",
  "/?face=queen&puzzle=2",
  "/?face=hermit&puzzle=8",
  "/?face=wolf&puzzle=5",
  "/?face=giant&puzzle=7",
]

test "a link's parts come in any order, among any others, and the first of each counts" {
  query = each(
    "face=queen&puzzle=7",
    "puzzle=7&face=queen&from=mail",
    "face=queen&puzzle=007",
    "face=queen&puzzle=0000000000000000000000007",
    "face=queen&puzzle=7#face=wolf",
    "surface=wolf&face=queen&puzzle=7&face=wolf&puzzle=8",
  )

  expect read("/?{query}") == :link(Link { face: :queen, number: 7 })
}

test "a number is plain digits, from 0 to 999999999" {
  number = each(0, 999_999_999)
  expect read("/?face=wolf&puzzle={number}") == :link(Link { face: :wolf, number: Number(number) })
  for bad in [
    "",
    "-1",
    "-0",
    "+4",
    "%2B4",
    "4%20",
    "4.5",
    "1e3",
    "0x1",
    "1_0",
    "٤",
    "1000000000",
    "9".repeat(30),
  ] {
    expect read("/?face=wolf&puzzle={bad}") == :bad_link
  }
}

test "a link needs both its parts, and a face that's known" {
  query = each(
    "face=wolf",
    "puzzle=41",
    "face",
    "face=&puzzle=",
    "face=dragon&puzzle=41",
    "face=Wolf&puzzle=41",
  )
  expect read("/?{query}") == :bad_link
}

test "an address with neither part isn't a link" {
  expect read(each("/", "/?", "/?from=mail", "/?from=%ff%", "/#?face=wolf&puzzle=41")) == :no_link
}
