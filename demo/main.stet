// A filter that uses the package: `demo delete c --keep Copyright < in.c > out.c`.

import cli
import io
import system
import uncomment { Rule, Syntax }
import uncomment/languages

// Deletes, blanks or extracts the comments in standard input.
data Options {
  action: Action,
  language: Language,
  keep: List<Text>,    // keep the comments that contain this
  trim: Bool = false,  // when deleting, clear away the whitespace and empty lines that are left
}

type Action = delete | blank | extract
type Language = c | go | javascript | rust | ini

Options is cli.Cli {
  action as "ACTION", language as "LANGUAGE", keep as "--keep MARKER"
}

fn syntax_of(language: Language) -> Syntax {
  match language {
    :c => languages.c()
    :go => languages.go()
    :javascript => languages.javascript()
    :rust => languages.rust()
    // A table of your own looks like this.
    :ini => Syntax([
      Rule.line_comment(";").only(:after_space),
      Rule.line_comment("#").only(:line_start),
      Rule.string(`"`, `"`, escapes: [`\`]),
    ])
  }
}

fn filtered(options: Options, source: Str) -> Text {
  syntax = syntax_of(options.language)
  match options.action {
    :delete => syntax.delete(source, options.keep, options.trim)
    :blank => syntax.blank(source, options.keep)
    :extract => syntax.extract(source)
      .map(comment => "{comment.start.line}:{comment.start.column}: {comment.text}\n")
      .join("")
  }
}

fn main() -> u8 {
  options = cli.read<Options>("demo") catch e { return cli.report(e) }
  source = io.read_stdin().into_text() else return io.report(1, "demo: the input isn't UTF-8")
  output = filtered(options, source) catch e {
    return io.report(1, "demo: {system.unquoted_line(e.text())}")
  }

  io.write_stdout(output)
  0
}
