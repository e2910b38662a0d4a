// A comment is a file of JSON, and the file's name is the comment's ID.
import format { Flat }
import json { Json }
import system

// Linux's limit on the name of a file.
const max_id_bytes = 255

// A name that begins with a dot belongs to a file that's still being delivered.
pub fn is_hidden(name: Str) -> Bool { name.starts_with(".") }

// A name's bytes needn't be UTF-8, so an ID has to be spelled as a listing would spell it.
pub fn is_id(name: Str) -> Bool {
  bytes = system.encode_file_name(name) else return false
  system.decode_file_name(bytes) == name
    and 1 <= bytes.size <= max_id_bytes
    and not is_hidden(name)
    and not name.has('/')
    and not name.has(0)
}

pub type Id = Text where is_id(it), "has to be a file's name that doesn't begin with a dot"
pub type Article = Text where not it.is_empty(), "can't be empty"

// A file may have other fields too, which are for the checker.
pub data Comment { article: Article, parent: Id? = none, text: Text = "" }
pub Comment is Json

data Marked { comment: Flat<Comment>, urgent: Bool }
Marked is Json

// What `submit` writes.
pub fn Comment.file(self, is_urgent: Bool) -> Text {
  fields = if is_urgent {
    json.encode(Marked { comment: Flat(self), urgent: true })
  } else {
    json.encode(self)
  }

  "{fields}\n"
}

// The mark isn't a field of Comment, since a file is a comment whatever it has there, even if it
// has the name twice.
pub fn is_marked_urgent(file: [u8]) -> Bool {
  top_level = json.Options { max_depth: 1, keep_deeper_raw: true, allow_duplicates: true }
  fields = json.parse_with(file, top_level) catch _ { return false }
  fields.at("urgent").as_bool() == true
}

expect is_id("c-17") and is_id("--a b~") and is_id("x".repeat(255))
expect not is_id(each("", ".", "..", ".new", "a/b", "a\0"))
expect not is_id("x".repeat(256))
