// A request that can't be carried out as it was made. Nothing has been changed.
pub data Refusal { message: Text }
