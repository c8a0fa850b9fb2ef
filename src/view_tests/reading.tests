// Reads things off the text of a screen.
import /src/part { Choice }
import ./player { key_to }

pub const pot_rim = "▜███████▛"
pub const pot_base = "▜█████▛"

// The words inside the topmost box, as one line. That's the card, or the help if it's open.
pub fn box_text(screen: Str) -> Text {
  inside = screen.cut_text("╰").0.lines().filter_map(line => line.split_text("│").get(1))
  inside.join(" ").words().list().join(" ")
}

// The change that the card shows beside this cut. It's none if the cut isn't on offer.
pub fn promise(screen: Str, cut: Choice) -> Int? {
  line = try box_text(screen).cut_text(" {key_to(cut)} {cut.name} ").1
  figure = line.cut_text(" sold").0.words().last() else panic("the line is empty")
  figure.to_int() else panic("every cut has a figure")
}

pub fn shown_total(screen: Str) -> Int {
  title = screen.cut_text("Outlook: ").1 else panic("the outlook is on the screen")
  title.cut(' ').0.to_int() else panic("its title has a total")
}

// The outlook's "sold" column, with a dash for a week that has no harvest.
pub fn harvests(screen: Str) -> List<Text> {
  screen.lines()[12..19].map(line => {
    row = line.split_text("│").list()[1]
    "{row.words().first_where(word => word.contains("/")) else "-"}"
  })
}
