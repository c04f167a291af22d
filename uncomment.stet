// Deletes, blanks or extracts the comments in any source text, from a table of its delimiters.

pub module

must only panic explicitly

import ./blanking
import ./comment
import ./deleting
import ./extracting
import ./meaning/blanking_checks { keeps_places }
import ./meaning/blanking_spec
import ./meaning/deleting_checks { have_same_words, reads_alike, spaced }
import ./meaning/deleting_spec
import ./meaning/extracting_spec
import ./meaning/position_spec { first_offset }
import ./meaning/reading_spec { reports }
import ./meaning/scanner_spec { regions_of }
import ./meaning/trimming_checks { exposes_no_splice, is_left_of }
import ./meaning/trimming_spec { landmarks_of, trimmed }
import ./position
import ./rules
import ./scanner { Scanner }
import ./trimming
import ./unclosed

// A row of the table. Make one with `Rule.line_comment`, `Rule.block_comment`, `Rule.string` and so
// on.
pub type Rule = rules.Rule

pub type Tag = rules.Tag
pub type Interpolation = rules.Interpolation
pub type Placement = rules.Placement
pub type Opener = rules.Opener
pub type Delimiter = rules.Delimiter
pub type Comment = comment.Comment
pub type Position = position.Position
pub type Unclosed = unclosed.Unclosed
pub type Construct = unclosed.Construct

// How one language writes its comments and strings. Make it once, and use it for many texts.
pub type Syntax { scanner: Scanner }

// Where several rules could begin, the longest opener wins, and then the one that's listed first.
pub fn Syntax.new(take rows: List<Rule>) -> Syntax {
  claim identical(result.scanner.rules, old rows)

  Syntax { scanner: Scanner(rows) }
}

// Returns the text with a space for each character of a comment, apart from line breaks, tabs, and
// splices if its rule `is_spliced`. Every other character keeps its line and column. A comment that
// contains any of the markers in `keep` is left as it is.
pub fn Syntax.blank(self, text: Str, keep: [Text] = []) -> Text fails Unclosed {
  claim never panics
  claim terminates
  spec regions = regions_of(@scanner.rules, text)
  claim succeeds == (regions succeeds)
  claim if regions fails problem { fails failure and reports(failure, problem, text) }
  claim if succeeds { keeps_places(utf8_chars(text), utf8_chars(result)) }
  claim if succeeds { result.bytes == blanking_spec.blanked(text, regions, keep) }

  blanking.blank(text, @scanner.scan(text), keep)
}

// Returns the text without its comments. One space is left where two tokens would otherwise join.
// A line comment's line break stays, and those inside a block comment go with it. A comment that
// contains any of the markers in `keep` is left as it is.
//
// With `trim`, a line that lost a comment also loses the spaces and tabs at its end, and goes if
// that leaves it empty. Every other line stays as it was.
pub fn Syntax.delete(self, text: Str, keep: [Text] = [], trim: Bool = false) -> Text
    fails Unclosed {
  claim never panics
  claim terminates
  spec regions = regions_of(@scanner.rules, text)
  claim succeeds == (regions succeeds)
  claim if regions fails problem { fails failure and reports(failure, problem, text) }
  spec first = first_offset(text)
  claim if succeeds {
    left = deleting_spec.deleted(text, regions, keep)
    result.bytes
      == text.bytes[..first]
        + if trim { trimmed(left, landmarks_of(text, regions, keep)) } else { left }
  }

  claim if succeeds and not trim {
    reads_alike(result.bytes[first..], spaced(text, regions, keep))
  }

  claim if succeeds {
    have_same_words(result.bytes[first..], spaced(text, regions, keep))
  }

  claim if succeeds and trim {
    left = deleting_spec.deleted(text, regions, keep)
    is_left_of(result.bytes[first..], left, landmarks_of(text, regions, keep), left.size)
  }

  claim if succeeds and trim {
    exposes_no_splice(result.bytes[first..], deleting_spec.deleted(text, regions, keep))
  }

  found = @scanner.scan(text)
  if trim {
    trimming.delete_and_trim(text, found, keep)
  } else {
    deleting.delete(text, found, keep)
  }
}

// Returns every comment, in order. Each line comment is one of its own.
pub fn Syntax.extract(self, text: Str) -> List<Comment> fails Unclosed {
  claim never panics
  claim terminates
  spec regions = regions_of(@scanner.rules, text)
  claim succeeds == (regions succeeds)
  claim if regions fails problem { fails failure and reports(failure, problem, text) }
  claim if succeeds { extracting_spec.lists(result, regions, text) }

  extracting.extract(text, @scanner.scan(text))
}
