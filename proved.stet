// The laws that span packing and reading, which are in laws/. This file has no "pub module" line,
// so the package's users can't import it.

part laws/any_fields, laws/any_type, laws/samples, laws/sample_line

import ./glyphpack { Font, Metrics }
import ./src/block { fits }
import ./src/characters { Mapping }
import ./src/field { Field }
import ./src/kerning { Pair }
import ./src/line
import ./src/metrics
import ./src/packing
import ./src/rules
import ./src/table { Table }
