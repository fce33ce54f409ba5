test "any bytes are parsed or rejected, and a rejection is one line" (
  line: List<u8>,
  command: Size,
) {
  start = [
    "", "REPORT n1 1 ", "WITHDRAW n1 ", "ASSUME north ", "WHATIF ", "AWARDS ", "PIN ", "GUESS n1 ",
  ][command % 8]
  _ = parse(concat([start, line])) catch reason {
    expect reason.reply().starts_with("ERR ") and not reason.reply().contains("\n")
  }
}

// LOADERS refuses a token that has whitespace around it, but not one with whitespace inside.
test "AUTH passes on exactly the token that was sent" (parts: List<Text>) {
  line = parts.join(each(" ", "  ", "\t", "=")).replace("\n", "")
  token = line.trim()
  if token.is_empty() {
    expect parse("AUTH {line}") fails :bad_arguments
  } else {
    expect parse("{each("", " ")}AUTH {line}") == :sign_in(token)
  }
}
