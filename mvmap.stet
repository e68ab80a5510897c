// An ordered map that remembers its past.

pub module
