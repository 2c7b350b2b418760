// Words that may have parties' numbers in them, each of which stays on one line if it fits.
import ../output/line_breaks { runs }

pub view Sentence(text: Str) {
  for i, run in runs(text) key i {
    if run.is_number { <span class="number">{run.text}</span> } else { {run.text} }
  }
}
