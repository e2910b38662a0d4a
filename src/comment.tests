// An ID comes from a sender, so these hold IDs against what a disk takes as a name.
import io
import system { FakeDisk }

with Fs, Disk, FileInfo, FileControl = FakeDisk.new()

// The library spells a byte that isn't UTF-8 as U+10FE00 plus that byte.
table Piece            | text: Str {
  letter               | "a"
  dot                  | "."
  slash                | "/"
  zero                 | "\0"
  accented             | "é"
  first_byte           | "\u{10fec3}"
  later_byte           | "\u{10fea9}"
  bad_byte             | "\u{10feff}"
  replacement          | "\u{fffd}"
  bytes_of_replacement | "\u{10feef}\u{10febf}\u{10febd}"
}

fn is_listed_once_saved(name: Str) -> Bool {
  top = io.Folder.open_or_create("s")
  _ = top.open_to_write(name) catch io.Error {
    reason: :invalid | :missing | :denied | :is_folder,
    ..,
  } {
    return false
  }

  top.list_names("") == [Text(name)]
}

fn expect_id_if_listed(name: Str) {
  expect is_id(name) == (not is_hidden(name) and is_listed_once_saved(name))
}

test "an ID is just a name that a file can be listed under, and that isn't hidden" (
  pieces: List<Piece>,
) {
  expect_id_if_listed(pieces.map(piece => piece.text).join(""))
}

test "that holds for every short run of pieces" {
  expect_id_if_listed(each(Piece.all).text + each(Piece.all).text + each("", "a"))
}

test "it holds at the limit on a name's length" {
  piece = each(Piece.letter, Piece.accented, Piece.bad_byte)
  expect_id_if_listed(piece.text.repeat(each(63, 64, 127, 128, 255, 256)))
}

test "a submitted file is urgent just if that was asked for, whatever it says" (
  new: Comment,
  is_urgent: Bool,
) {
  file = new.file(is_urgent)
  expect is_marked_urgent(file) == is_urgent and json.decode<Comment>(file) == new
}
