# uncomment
A Stet package that deletes, blanks or extracts the comments in any source text, from a table of its
delimiters.
