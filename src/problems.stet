// A command's failure that needs no handling, beyond showing its message to the user.

pub data Problem { message: LogLine }

Problem is Shown {
  fn text(self) -> LogLine { @message }
}
