import ./position { Position }
import ./rules { Interpolation, Placement, Rule, Tag }

// Shows each comment in ‹ › and each literal in « ».
fn marked(take rules: List<Rule>, text: Str) -> Text {
  var out = "", at = 0
  for region in Scanner(rules).scan(text) {
    source = text[region.start..region.end]
    out.add(text[at..region.start])
    out.add(if region.kind is :literal { "«{source}»" } else { "‹{source}›" })
    at = region.end
  }

  out + text[at..]
}

fn c_rules() -> List<Rule> {
  [
    Rule.line_comment("//", continuation: `\`),
    Rule.block_comment("/*", "*/"),
    Rule.string(`"`, `"`, escapes: [`\`]),
  ]
}

fn with_c_rules(text: Str) -> Text { marked(c_rules(), text) }

test with_c_rules {
  ""                   => ""
  "a / b // c\nd"      => "a / b ‹// c›\nd"
  "// a\r\nb // c\rd"  => "‹// a›\r\nb ‹// c›\rd"
  "// a \\\r\nb\nc"    => "‹// a \\\r\nb›\nc"
  "// a \\\n\nb"       => "‹// a \\\n›\nb"
  `// a \`             => `‹// a \›`
  "/*/ a */ b */"      => "‹/*/ a */› b */"
  "/* /* */ a /**/"    => "‹/* /* */› a ‹/**/›"
  `/* " */ a // "`     => `‹/* " */› a ‹// "›`
  `"//" "/*" // a`     => `«"//"» «"/*"» ‹// a›`
  `"\"//" "\\" // a`   => `«"\"//"» «"\\"» ‹// a›`
  "\"a\\\r\n//\" // b" => "«\"a\\\r\n//\"» ‹// b›"
}

test "a nested comment ends at its own closer" {
  rules: List<Rule> = [Rule.block_comment("(*", "*)", nests: true)]
  expect marked(rules, "a (* (* (**) *) b *) c *)") == "a ‹(* (* (**) *) b *)› c *)"
  expect marked(rules, "a (* (* *)") fails Unclosed { position: Position { offset: 2, .. }, .. }
}

test "the longest opener wins, wherever it is in the table" {
  rules: List<Rule> = [Rule.line_comment("#"), Rule.block_comment("#=", "=#")]
  expect marked(each(rules, rules.reversed()), "#= a =# b # c") == "‹#= a =#› b ‹# c›"
}

test "of two rules with one opener, the first wins" {
  expect marked([Rule.line_comment("'"), Rule.raw_string("'", "'")], "'a' b") == "‹'a' b›"
}

test "a closer that's listed as an escape only escapes itself" {
  rules: List<Rule> = [Rule.line_comment("--"), Rule.string("E'", "'", escapes: [`\`, "'"])]
  expect marked(rules, `E'a''--\'--' -- b`) == `«E'a''--\'--'» ‹-- b›`
}

test "a raw string has no escapes, and may have many lines" {
  rules: List<Rule> = [Rule.line_comment("#"), Rule.raw_string("<<", ">>")]
  expect marked(rules, "<<\n#\\>> # a") == "«<<\n#\\>>» ‹# a›"
}

test "delimiters needn't be ASCII" {
  rules: List<Rule> = [Rule.line_comment("⍝"), Rule.string("“", "”", escapes: ["¬"])]
  expect marked(rules, "⍴ “¬”⍝” ⍝ é") == "⍴ «“¬”⍝”» ‹⍝ é›"
}

fn report(text: Str) -> Text {
  with_c_rules(text) catch e { "{e}" }
}

test report {
  "a\n é /* b\n c" => "line 2, column 4: the comment that begins with /* isn't closed"
  "\"a\" \"b\n\""  => `line 1, column 5: the string that begins with " isn't closed`
  `"a\"`           => `line 1, column 1: the string that begins with " isn't closed`
  `"a\`            => `line 1, column 1: the string that begins with " isn't closed`
  "\u{feff}/*"     => "line 1, column 1: the comment that begins with /* isn't closed"
}

fn with_tags(text: Str) -> Text {
  brackets = Tag { chars: ascii_set("="), open_end: "[", close: "]", close_end: "]" }
  hashes = Tag { chars: ascii_set("#"), open_end: `"`, close: `"` }
  rules: List<Rule> = [
    Rule.line_comment("--"),
    Rule.tagged_comment("--[", brackets),
    Rule.tagged_string("[", brackets),
    Rule.tagged_string("r", hashes),
    Rule.tagged_string("#", Tag { ..hashes, close: `"#` }),
  ]

  marked(rules, text) catch e { "{e}" }
}

test with_tags {
  `r"\" -- a`             => `«r"\"» ‹-- a›`
  `r##"a"# -- b"## -- c`  => `«r##"a"# -- b"##» ‹-- c›`
  "r#type -- a"           => "r#type ‹-- a›"
  `##"a"# --"## -- b`     => `«##"a"# --"##» ‹-- b›`
  "a[b[1]] [=[ ]] -- ]=]" => "a[b[1]] «[=[ ]] -- ]=]»"
  "--[==[ ]=]\n]==] a"    => "‹--[==[ ]=]\n]==]› a"
  "--[[]]a"               => "‹--[[]]›a"
  "--[= a ]=] b\nc"       => "‹--[= a ]=] b›\nc"
  "a --[=[ ]]"            => "line 1, column 3: the comment that begins with --[=[ isn't closed"
  `r##"a"#`               => `line 1, column 1: the string that begins with r##" isn't closed`
}

test "a long run of a tag's characters is read only once" {
  run = "#".repeat(200_000)
  expect with_tags(run) == run
}

fn with_characters(text: Str) -> Text {
  marked(c_rules() + [Rule.character("'", escapes: [`\`])], text) catch e { "{e}" }
}

test with_characters {
  `'"' // "`          => `«'"'» ‹// "›`
  `'\'' '\\' 'é' '"'` => `«'\''» «'\\'» «'é'» «'"'»`
  `['\u{e9}','"']`    => `[«'\u{e9}'»,«'"'»]`
  `<'a, 'b> // it's`  => `<'a, 'b> ‹// it's›`
  `1'000 /* ' */ '`   => `1'000 ‹/* ' */› '`
  "'\n' // a"         => "'\n' ‹// a›"
  `a '\n`             => "line 1, column 3: the string that begins with ' isn't closed"
}

test "an escape in code hides a marker or a quote" {
  rules: List<Rule> = [Rule.line_comment("%"), Rule.raw_string("'", "'"), Rule.escape(`\`)]
  expect marked(rules, `5\% \' \é \\% a`) == `5«\%» «\'» «\é» «\\»‹% a›`
  expect marked(rules, `a\`) == `a«\»`
}

fn with_placement(placement: Placement, text: Str) -> Text {
  marked([Rule.line_comment("#").only(placement), Rule.escape(`\`)], text)
}

test with_placement {
  :word_start, "a#b _#c é#d +#e"   => "a#b _#c é#d +‹#e›"
  :after_space, "$# a#b\t#c\n#d"   => "$# a#b\t‹#c›\n‹#d›"
  :after_space, `a\ #b #c`         => `a«\ »#b ‹#c›`
  :line_start, "a #b\r\n \t#c\r#d" => "a #b\r\n \t‹#c›\r‹#d›"
  :first_column, "#a\n #b\n#c"     => "‹#a›\n #b\n‹#c›"
}

test "a byte order mark doesn't hide a comment on the first line" {
  expect with_placement(each(Placement.all), "\u{feff}#a") == "\u{feff}‹#a›"
}

test "an opener that's made of tag characters counts after one" {
  tag = Tag { chars: ascii_set_where(c => c != '('), open_end: "(", close: ")", close_end: `"` }
  rules: List<Rule> = [Rule.line_comment("//"), Rule.tagged_string(`R"`, tag)]
  expect marked(rules, `x=R"(//)"`) == `x=«R"(//)"»`
}

fn in_swift(text: Str) -> Text {
  rules: List<Rule> = [
    Rule.line_comment("//"),
    Rule.block_comment("/*", "*/", nests: true),
    Rule.string(`"`, `"`, [`\`], interpolation: Interpolation {
      open: `\(`,
      close: ")",
      bracket: "(",
    }),
  ]

  marked(rules, text) catch e { "{e}" }
}

test in_swift {
  `"//\(a/**/)//\(b)" //` => `«"//\(»a‹/**/›«)//\(»b«)"» ‹//›`
  `"\("\("//")")"`        => `«"\(»«"\(»«"//"»«)"»«)"»`
  `"\(f((a))/**/)/**/"`   => `«"\(»f((a))‹/**/›«)/**/"»`
  `"\("(" /* ( */)" )`    => `«"\(»«"("» ‹/* ( */›«)"» )`
  "\"\\(\")\" // )\n)\""  => "«\"\\(»«\")\"» ‹// )›\n«)\"»"
  `"\\(/**/" ( "\()"`     => `«"\\(/**/"» ( «"\(»«)"»`
  `a "\(b) \(f(c)`        => `line 1, column 3: the string that begins with " isn't closed`
  "a \"\\(\nb)\n\""       => `line 1, column 3: the string that begins with " isn't closed`
  `"\("\(a`               => `line 1, column 4: the string that begins with " isn't closed`
  `"\("\(a)"`             => `line 1, column 1: the string that begins with " isn't closed`
  `"\(/* /* )"`           => "line 1, column 4: the comment that begins with /* isn't closed"
}

fn quoted_with(take open: Text, take close: Text, take bracket: Text) -> Rule {
  Rule.string("'", "'", [], interpolation: Interpolation { open, close, bracket })
}

test "a string's closer is looked for before its interpolation's opener" {
  expect marked([quoted_with("'(", ")", "(")], "'a'(b)") == "«'a'»(b)"
}

test "a comment may begin with an interpolation's bracket" {
  rules: List<Rule> = [quoted_with("$(", ")", "("), Rule.block_comment("(*", "*)")]
  expect marked(rules, "'$((* a *)(b))'") == "«'$(»‹(* a *)›(b)«)'»"
}

test "an interpolation's closer only gives way to a longer opener" {
  rules: List<Rule> = [
    quoted_with("<%", "%>", "<%"),
    Rule.line_comment("%"),
    Rule.line_comment("%>"),
    Rule.block_comment("%>>", "<<"),
  ]

  expect marked(rules, "'<%%>> a <<%>' % b") == "«'<%»‹%>> a <<›«%>'» ‹% b›"
}

test "only the innermost interpolation's closer and bracket count" {
  square = Interpolation { open: "$[", close: "]", bracket: "[" }
  rules: List<Rule> = [
    quoted_with("$(", ")", "("),
    Rule.string("<", ">", [], interpolation: square),
  ]
  expect marked(rules, "'$([<$[)(]>)'") == "«'$(»[«<$[»)(«]>»«)'»"
}

fn with_regexes(text: Str) -> Text {
  rules = [Rule.regular_expression(["in", "é$"]), quoted_with("$(", ")", "(")] + c_rules()
  marked(rules, text) catch e { "{e}" }
}

test with_regexes {
  `/"/g/2//a`          => `«/"/»g/2‹//a›`
  "\u{feff} /'/"       => "\u{feff} «/'/»"
  `/[/*]\//`           => `«/[/*]\//»`
  `/[\]/][[]/]`        => `«/[\]/][[]/»]`
  `/[]/]/`             => `«/[]/»]/`
  `/\[/ + /\\/ + /\é/` => `«/\[/» + «/\\/» + «/\é/»`
  "= /**/ //\n\t/a/"   => "= ‹/**/› ‹//›\n\t«/a/»"
  "a /**/ //\n\t/a/1"  => "a ‹/**/› ‹//›\n\t/a/1"
  `""/**//a/1`         => `«""»‹/**/›/a/1`
  "a / /b/ / c"        => "a / «/b/» / c"
  "'$(/**//)/)'/2/3"   => "«'$(»‹/**/›«/)/»«)'»/2/3"
  "a +/**/+ /b/"       => "a +‹/**/›+ «/b/»"
  "i/**/n /b/1"        => "i‹/**/›n /b/1"
  "a./**/in /b/"       => "a.‹/**/›in «/b/»"
  `""in/b/`            => `«""»in«/b/»`
}

test "a slash divides after an operand" {
  before =
    each(")", "]", ".", "++", "--", "+++", "...", "1", "_", "$", "é", ".in", "$in", "in1", "In")
  text = before + each("", " \r\n\t") + "/a/1"
  expect with_regexes(text) == text
}

test "a keyword is only a private name directly after .#" {
  expect with_regexes("a.#in/b/1") == "a.#in/b/1"
  before = each("#in", "a. #in", "a.# in", "a.##in", "a#in")
  expect with_regexes("{before}/b/") == "{before}«/b/»"
}

test "a slash opens a regular expression anywhere else" {
  before = each("", "(", "}", "+", "-", "+-", "+ +", "in", "é$", "a in", "a. in") + each("", "\n")
  expect with_regexes("{before}/a/") == "{before}«/a/»"
}

test "a regular expression has to close on its line" {
  text = "= /" + each("a", `a\`, "[/", `[\`, `\/`) + each("", "\n]/", "\r]/", "\r\n]/")
  expect with_regexes(text) == "line 1, column 3: the string that begins with / isn't closed"
}

test "a comment comes before a regular expression, even if its opener is as short" {
  rules: List<Rule> = [Rule.regular_expression([]), Rule.line_comment("/").only(:first_column)]
  expect marked(each(rules, rules.reversed()), "/a/ b\n /a/ b") == "‹/a/ b›\n «/a/» b"
}
