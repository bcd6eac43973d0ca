test cut_comment {
  ""              => ("", "")
  "# a pit"       => ("", "# a pit")
  "1\t#a # pit"   => ("1\t", "#a # pit")
  "SF#1 # a coin" => ("SF#1 ", "# a coin")
  "\u{feff}# 2"   => ("\u{feff}# 2", "")
}

test "a comment starts just where a word does" {
  for code in 0..256 {
    line = "1{Char(u8(code))}#2"
    if line.has('\n') or line.has('\r') { continue }
    expect cut_comment(line).1 == (line.words().first_where(word => word.starts_with("#")) else "")
  }
}
