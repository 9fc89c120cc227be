test short_quoted {
  ""               => `""`
  "it's 5 € 🐢"    => `"it's 5 € 🐢"`
  `a" . <b> "\`    => `"a\" . <b> \"\\"`
  "a\r\n\tb"       => `"a\r\n\tb"`
  "\0\u{1b}\u{7f}" => `"\u0000\u001B\u007F"`
}

// In the text and the result, ⏎ stands for a line feed.
fn long_form(text: Str) -> Text { long_quoted(text.replace("⏎", "\n")).replace("\n", "⏎") }

test long_form {
  "⏎"                   => `"""⏎"""`
  "it's ⏎  5 € 🐢"      => `"""it's ⏎  5 € 🐢"""`
  `"a"⏎""b""⏎`          => `""""a"⏎""b""⏎"""`
  `""⏎`                 => `"""""⏎"""`
  `"""⏎`                => `"""""\"⏎"""`
  `⏎""" . <b> """"c`    => `"""⏎""\" . <b> ""\""c"""`
  `⏎""""""a`            => `"""⏎""\"""\"a"""`
  `⏎"`                  => `"""⏎\""""`
  `⏎""`                 => `"""⏎"\""""`
  `⏎"""`                => `"""⏎""\""""`
  `⏎""""`               => `"""⏎""\"\""""`
  `⏎""\""\`             => `"""⏎""\\""\\"""`
  `⏎\n\"`               => `"""⏎\\n\\\""""`
  "\t\r⏎\0\u{1b}\u{7f}" => `"""\t\r⏎\u0000\u001B\u007F"""`
}

fn bare_type(text: Str) -> Text {
  names: List<Text> = ["boolean", "integer", "decimal", "double", "float", "int"]
  names.filter(name => can_be_bare(text, xsd + name)).join(" ")
}

test bare_type {
  "true"   => "boolean"
  "false"  => "boolean"
  "TRUE"   => ""
  "1"      => "integer"
  "-007"   => "integer"
  "+-1"    => ""
  " 1"     => ""
  ""       => ""
  "+1.50"  => "decimal"
  ".5"     => "decimal"
  "1."     => ""
  "1e0"    => "double"
  "1.E-3"  => "double"
  "-.5e+3" => "double"
  ".e1"    => ""
  "INF"    => ""
}

expect not can_be_bare("1", "http://example.org/integer")
