// Compares files' bytes, to recognize an upload that was interrupted.
import io

// What an upload is to an image that came earlier: a part of it, or the whole that it's a part of.
pub type Likeness = part | whole | unrelated

pub fn compare(uploaded: io.File, earlier: io.File) -> Likeness {
  if is_unfinished_copy(uploaded, of: earlier) { return :part }
  if is_unfinished_copy(earlier, of: uploaded) { :whole } else { :unrelated }
}

// An interrupted upload leaves the start of the file, followed by zeros if the uploader had
// reserved its space.
fn is_unfinished_copy(part: io.File, of: io.File) -> Bool {
  if part.size() > of.size() { return false }
  var at = 0, has_diverged = false, is_rest_blank = true
  part.read_with(chunk => {
    whole = of.read_exact(at, chunk.size) else fail of.error(:changed)
    at += chunk.size
    for index, byte in chunk {
      if byte != whole[index] { has_diverged = true }
      if has_diverged and byte != 0 { is_rest_blank = false }
    }
  })

  is_rest_blank
}

pub fn is_blank(file: io.File) -> Bool {
  var has_only_zeros = true
  file.read_with(chunk => if chunk.any(byte => byte != 0) { has_only_zeros = false })
  has_only_zeros
}
