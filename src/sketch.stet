// A drawing in braille dots and whole characters. Its origin is the foot of the vine, and its rows
// count upward.
import extra/tui { Frame, Style }

pub const dots_across = 2
pub const dots_up = 4

const blank_braille: u32 = 0x2800

// The bit for each dot of a braille character, by column and then from the bottom.
const dot_bits: [[u32; 4]; 2] = [[0x40, 0x04, 0x02, 0x01], [0x80, 0x20, 0x10, 0x08]]

type Mark = dots(u32) | glyph(Char)
data Cell { mark: Mark, style: Style }

pub type Sketch { cells: Map<(Int, Int), Cell> = Map() }

pub fn Sketch.new() -> Sketch { Sketch {} }

// A cell has one style, so its last dot decides.
pub fn Sketch.dot(edit self, x: Int, y: Int, style: Style) {
  position = (x.floor_div(dots_across), y.floor_div(dots_up))
  var bits = dot_bits[x.floor_mod(dots_across)][y.floor_mod(dots_up)]
  if @cells.get(position) is some(cell) and cell.mark is :dots(earlier) { bits |= earlier }
  @cells[position] = Cell { mark: :dots(bits), style }
}

pub fn Sketch.write(edit self, column: Int, row: Int, text: Str, style: Style) {
  for offset, char in text.char_list() {
    @cells[(column + offset, row)] = Cell { mark: :glyph(char), style }
  }
}

// Centers the sketch in the frame, with `bottom_row` on the frame's last line.
pub fn Sketch.paint(self, edit frame: Frame, bottom_row: Int) {
  for (column, row), cell in @cells {
    char = match cell.mark {
      :dots(bits) => Char.of(blank_braille | bits) else panic("any eight dots are a character")
      :glyph(glyph) => glyph
    }

    frame.put(frame.columns / 2 + column, frame.rows - 1 - (row - bottom_row), "{char}", cell.style)
  }
}

test "dots gather into characters, on either side of the origin" {
  var sketch = Sketch.new(), frame = Frame.new((3, 2))
  for (x, y) in [(-1, 0), (0, 0), (1, 3), (2, 0), (99, 99)] { sketch.dot(x, y, Style {}) }
  sketch.write(-1, 1, "abc", Style {})
  sketch.paint(edit frame, 0)
  expect frame.text().lines() == ["abc", "⢀⡈⡀"]
}
