const settings = "# Servers\nhost = a;b ; primary\nname = \"x ; y\" ; TODO\n"

fn on_settings(action: Action) -> Text {
  filtered(Options { action, language: :ini, keep: ["TODO"] }, settings)
}

test on_settings {
  :delete  => "\nhost = a;b \nname = \"x ; y\" ; TODO\n"
  :blank   => "         \nhost = a;b          \nname = \"x ; y\" ; TODO\n"
  :extract => "1:1: Servers\n2:12: primary\n3:16: TODO\n"
}

test "--trim only changes deleting" {
  options = Options { action: :delete, language: :ini, keep: ["TODO"], trim: true }
  expect filtered(options, settings) == "host = a;b\nname = \"x ; y\" ; TODO\n"

  action = each(Action.blank, Action.extract)
  expect filtered(Options { ..options, action }, settings) == on_settings(action)
}

test "the demo reads JavaScript" {
  options = Options { action: :delete, language: :javascript, keep: [] }
  expect filtered(options, "`//$\{/'/./* a */b}`// c") == "`//$\{/'/. b}`"
}
