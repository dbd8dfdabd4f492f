// The reasons for refusing a dump.

pub table Problem | message: LogLine {
  unclosed_quote    | "a quote in this statement is never closed"
  unclosed_comment  | "a comment from here on is never closed"
  unclosed_group    | "a parenthesis in this statement is never closed"
}
