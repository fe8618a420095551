// Binds pages into one HTML file, so that they can all be printed at once.
import markup
import ./svg { Paper }

// Each page is an SVG file from `svg.pages`, and goes in unchanged, since it's already escaped.
pub fn bind(title: Str, pages: [Str], paper: Paper) -> Text {
  head: Html = "<!doctype html>\n<meta charset='utf-8'>\n<title>{title}</title>\n"
  var file = head.xml() + style(paper)
  for page in pages { file.add(page) }
  file
}

// A tall page shrinks to the height that it's given, and keeps its proportions. It's given less
// than the paper's if the printer adds margins.
fn style(paper: Paper) -> Text {
  """
    <style>
    @page \{ size: {paper.name}; margin: 0 }
    body \{ margin: 0 }
    svg \{ display: block }
    @media print \{
      svg \{ max-width: 100%; height: {paper.height / 4.0}mm; max-height: 100vh }
      svg + svg \{ break-before: page }
    }
    </style>

    """
}
