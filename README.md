# mvmap

An ordered map that remembers its past, for programs written in Stet. SPEC.md says what it's to do.
