// CSV files. The downloads and the import each have a part, and share the headings below, so that a
// downloaded file can be imported again.
part downloads
part imports

import calls
import csv
import server/backend { Tx, User }
import ../share/evidence { Evidence, grounds_text }
import ../share/import_limits {
  max_columns, max_file_bytes, max_samples, max_total_rings, must_be_split,
}
import ../share/pattern { Pattern }
import ../share/years { year_text }
import ./pooling { is_pattern_of, pattern_of }
import ./reports { Report }
import ./roles { Role }
import ./state { Colleague, State, colleague }

const report_headings: List<Text> = csv.column_names<Report>()

// An import ignores these, so that an accepted date can't come back in as a known one.
const accepted_headings: List<Text> = ["accepted_year", "accepted_strength", "accepted_as"]
