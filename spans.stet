// What deleting tells trimming about the text that it leaves.

// Where a comment or a literal lies in what deleting leaves. A deleted comment's span is empty.
pub data Span { start: Size, end: Size } where start <= end
