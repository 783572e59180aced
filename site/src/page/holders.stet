// The four headings under which the panels count pigment.
import ../rules/pigment { Totals }

pub table HolderKind | heading: Str {
  algae              | "Algae"
  birds              | "Birds"
  chicks             | "Chicks"
  feathers           | "Feathers"
}

pub fn HolderKind.units_in(self, pigment: Totals) -> Int {
  match self {
    :algae => pigment.algae
    :birds => pigment.birds
    :chicks => pigment.chicks
    :feathers => pigment.feathers
  }
}
