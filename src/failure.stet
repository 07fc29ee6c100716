// Why pipdb ends with an error. main prints the message, and returns the code.
pub data Failure { exit_code: u8, message: Text }
