// Reads timelines that are drawn as lanes of text under a ruler, and draws results the same way.

pub module

part src/times, src/parse_errors, src/lines, src/ruler

// A drawing that has been read.
pub type Diagram<T: Time> { ruler: Ruler<T> }

// Reads a diagram whose ruler is labeled in T.
pub fn parse<T: Time>(text: Str) -> Diagram<T> fails ParseError {
  lines = read_lines(text)
  top = lines.first() else fail ParseError { line: 1, column: 1, problem: :no_ruler }
  Diagram { ruler: read_ruler<T>(top, top.cells.size) }
}

// Returns the time of a column, counted from 0 at the first label. A column has none if it's in a
// break or off the ruler.
pub fn Diagram.time_at(self, column: Int) -> T? { @ruler.time_at(column) }
