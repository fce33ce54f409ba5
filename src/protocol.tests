test "any bytes are parsed or rejected, and a rejection is one line" (
  line: List<u8>,
  command: Size,
) {
  start = ["", "REPORT n1 1 ", "ASSUME north ", "WHATIF ", "AWARDS ", "PIN "][command % 6]
  _ = parse(concat([start, line])) catch reason {
    expect reason.reply().starts_with("ERR ") and not reason.reply().contains("\n")
  }
}
