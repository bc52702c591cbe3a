// Generated charts whose headings go four deep. With only two names, paths often share their start.
import ./chart { Chart }

pub type Name = a | b
pub type Headings = List<Name> where it.size <= 4
pub type Outline = List<Headings> where it.size <= 12

// Each line's code is its position in the outline. The reserve and rounding lines come last.
pub fn chart_of(outline: [Headings]) -> Chart {
  var text = "line,name,heading,rule\n"
  for code, path in outline {
    text.add("{code},,{path.map(name => name.name).join(">")},closing\n")
  }

  chart.read(text + "fx,,,reserve\nodd,,,rounding\n")
}
