test quoted {
  ""               => `""`
  "it's 5 € 🐢"    => `"it's 5 € 🐢"`
  `a" . <b> "\`    => `"a\" . <b> \"\\"`
  "a\r\n\tb"       => `"a\r\n\tb"`
  "\0\u{1b}\u{7f}" => `"\u0000\u001B\u007F"`
}
