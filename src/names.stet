// The names of recordings, tracks, passages and people.

const max_name_size = 128

// One word of UTF-8. Two names are the same only if their bytes are.
pub type Name = Text where is_name(it)

fn is_name(text: Str) -> Bool {
  1 <= text.size <= max_name_size and text.bytes.all(byte => byte > ' ' and byte != 0x7f)
}
