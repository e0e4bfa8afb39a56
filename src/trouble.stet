// Ends the command before its work is done. main prints the message, and exits with 2.
pub data Trouble { message: LogLine }
