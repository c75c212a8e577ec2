// Reads a register that was saved in the browser or in a file, where it may have been damaged.
import json
import ./register { Register }

// Reading tests the claims on Register, so a file can't bring in anything that breaks one.
pub fn read_register(text: Str) -> Register? { json.try_decode<Register>(text) }
