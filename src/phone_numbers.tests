import ./samples { apostrophes }

type GroupSize = Int where 1 <= it <= 7
type GroupSizes = List<GroupSize> where 1 <= it.size <= 5

// The sizes that an address's own numbers may have, from seven digits up. They're listed by hand.
const house_shapes: List<Text> = [
  "25", "43", "52", "35", "44", "53", "45", "54",
  "115", "124", "133", "142", "151", "214", "223", "232", "241", "313", "322", "331", "412", "421",
  "511",
  "125", "143", "152", "215", "224", "233", "242", "251", "314", "323", "332", "413", "422", "431",
  "512", "521",
  "135", "144", "153", "225", "243", "252", "315", "324", "333", "351", "414", "423", "432", "441",
  "513", "522", "531",
]

fn expect_judged_by_shape(sizes: [Int], digit: Str, between: Str) {
  text = "Apt {sizes.map(size => digit.repeat(size)).join(between)} Oak St"
  is_phone = sizes.sum() >= 7 and not house_shapes.has(sizes.map(size => "{size}").join(""))
  expect are_in(text) == is_phone
  expect hide(text) == if is_phone { text.replace(digit, "#") } else { text }
}

test "every way of writing digits in up to three groups is taken or refused by its shape" {
  for code in 1..1_000 {
    sizes = [code / 100, code / 10 % 10, code % 10].filter(size => size > 0)
    expect_judged_by_shape(sizes, "8", "-")
  }
}

test "only the sizes of the groups matter, and not their script or what divides them" (
  sizes: GroupSizes,
) {
  expect_judged_by_shape(
    sizes.map(size => Int(size)),
    each("0", "５", "٥"),
    each(" ", "-", ".", ",", ") ", " - ", "/", "\u{2013}"),
  )
}

table Piece | text: Str {
  two       | "12"
  three     | "555"
  four      | "０１０２"
  ordinal   | "68th"
  word      | "Oak"
  kana      | "コ"
  space     | " "
  comma     | ", "
  mark      | "-"
}

test "a dash or an apostrophe hides just what a hyphen does, even if Unicode calls it a letter" (
  pieces: List<Piece>,
) {
  (text, mark) = (pieces.map(piece => piece.text).join(""), each(apostrophes + ["ー", "ｰ", "－"]))
  expect hide(text.replace("-", mark)) == hide(text).replace("-", mark)
}
