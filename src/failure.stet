// Why the program can't do what was asked, in words for the bookkeeper.
pub data Failure { message: Text }
