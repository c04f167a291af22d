// Cuts comments out, without letting the tokens on either side run together.

import ./keeping { is_removed }
import ./landmarks { Landmarks, Span }
import ./matching { ends_in_splice }
import ./meaning/deleting_checks { deleting_is_harmless, reads_alike, spaced }
import ./meaning/deleting_spec { cuts_after_token, deleted, deleted_up_to, last_cut, would_join }
import ./meaning/position_spec { first_offset }
import ./meaning/trimming_spec { landmarks_of }
import ./position { byte_order_mark_of }
import ./regions { Region, are_apart, are_whole, last_end }

pub fn delete(text: Str, regions: [Region], keep: [Text]) -> Text {
  proved require are_apart(regions, text), are_whole(regions, text)
  spec first = first_offset(text)
  claim result.bytes == text.bytes[..first] + deleted(text, regions, keep)
  claim reads_alike(result.bytes[first..], spaced(text, regions, keep))

  proof deleting_is_harmless(text, regions, keep)
  mark = byte_order_mark_of(text)
  var draft = Draft(text, mark)
  for index, region in regions {
    invariant draft.has_passed(text, regions[..index], keep, mark)

    if is_removed(region, text, keep) { draft.cut(text, regions[..index], region) }
  }

  draft.copy_to(text, text.size)
  draft.out
}

// Deletes in the same way, but leaves out the byte order mark, and says where each region ends up.
// That takes a copy for each literal, where `delete` only needs one for each comment.
pub fn delete_with_landmarks(text: Str, regions: [Region], keep: [Text]) -> (Text, Landmarks) {
  proved require are_apart(regions, text), are_whole(regions, text)
  claim result.0.bytes == deleted(text, regions, keep)
  claim result.1 == landmarks_of(text, regions, keep)

  var draft = Draft(text, mark: ""), landmarks = Landmarks {}
  for index, region in regions {
    invariant draft.has_passed(text, regions[..index], keep, mark: "")
    invariant landmarks == landmarks_of(text, regions[..index], keep)

    if is_removed(region, text, keep) {
      draft.cut(text, regions[..index], region)
      landmarks.cuts.push(draft.out.size)
    } else {
      draft.copy_to(text, region.end)
      end = draft.out.size
      landmarks.kept.push(Span { start: end - (region.end - region.start), end })
    }
  }

  draft.copy_to(text, text.size)
  (draft.out, landmarks)
}

// The result so far. The offsets are in the text that's being read. Its methods are inline, since
// they run for each region and do little.
type Draft {
  out: Text,
  at: Size,             // All that's before this has been copied or cut.
  cut_end: Size,        // Where the last deleted comment ended.
  follows_token: Bool,  // What's left before that comment ends in a token.
}

// A byte order mark isn't a token, so it needs no space after it.
fn Draft.new(text: Str, mark: Str) -> Draft {
  var out: Text = mark
  out.reserve(text.size)
  first = byte_order_mark_of(text).size
  Draft { out, at: first, cut_end: first, follows_token: false }
}

// Copies the text as far as `end`, after a space if the last cut needs one.
inline fn Draft.copy_to(edit self, text: Str, end: Size) {
  proved require @at <= end, text.is_boundary(@at), text.is_boundary(end)

  if @at == end { return }
  if @at == @cut_end and needs_space(@out, @follows_token, text[@at]) { @out.push(' ') }
  @out.add(text[@at..end])
  @at = end
}

// Copies the text as far as a comment, and passes over it. `earlier` has the regions before it.
inline fn Draft.cut(edit self, text: Str, earlier: [Region], comment: Region) {
  proved require @at <= comment.start, text.is_boundary(@at), text.is_boundary(comment.start)

  @copy_to(text, comment.start)
  if @cut_end < comment.start {
    // A literal may end with a space, which is then part of a token.
    @follows_token = earlier.last()?.end == comment.start or not text[comment.start - 1].is_space()
  }

  @at = comment.end
  @cut_end = comment.end
}

fn needs_space(before: [u8], follows_token: Bool, next: u8) -> Bool {
  claim result == would_join(before, follows_token, next)

  // Two line breaks would become one.
  if next == '\n' and before.ends_with("\r") { return true }

  // In many languages, a backslash would escape the whitespace and join the next token after all.
  if next.is_space() { return before.ends_with(`\`) }
  follows_token or ends_in_splice(before)
}

// The draft has dealt with these regions, and has copied nothing that comes after them.
spec fn Draft.has_passed(self, text: Str, regions: [Region], keep: [Text], mark: Str) -> Bool {
  require are_apart(regions, text), are_whole(regions, text)

  @cut_end == last_cut(text, regions, keep)
    and @cut_end <= @at <= last_end(text, regions)
    and text.is_boundary(@at)
    and @follows_token == cuts_after_token(text, regions, keep)
    and @out.bytes == mark.bytes + deleted_up_to(text, regions, keep, @at)
}
