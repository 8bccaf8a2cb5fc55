fn joined(text: Str) -> Text { split(text).join("|") }

test joined {
  ""                         => ""
  " ,. "                     => ""
  "Carbon TAX, 2027!"        => "carbon|tax|2027"
  "cap-and-trade isn't"      => "cap|and|trade|isn|t"
  "“Quoted”—and dashed…"     => "quoted|and|dashed"
  "Café CAFE\u{301} Straße"  => "cafe|cafe|strasse"
  "ΟΔΟΣ οδός हिन्दी"          => "οδοσ|οδοσ|हिन्दी"
  "a\u{0}b \u{301} c\u{a0}d" => "a|b|c|d"
}
