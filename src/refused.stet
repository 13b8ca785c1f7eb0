// Says why a line wasn't carried out. Reading it, changing the desk and saving can each refuse it.
pub data Refused { message: Text }
