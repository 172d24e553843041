// Stet proves what this file imports along with the package, and copies it to a project that adds
// the package, so that `stet prove deps` can check the laws there too. A new file of laws belongs
// in this list. It has no "pub module" line, so the package's users can't import it.
import ./laws/frames
import ./laws/nests
import ./laws/older_header
import ./laws/tables
