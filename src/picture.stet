// Draws the vine.
import math { pi }
import extra/tui { Frame, Style }
import ./light
import ./part { Cluster, Leaf, Part, Shoot }
import ./sketch { Sketch, dots_across, dots_up }
import ./vine { Vine }

const rows_per_node = 2
const dots_per_node = rows_per_node * dots_up

// These are in dots.
const lane_offset = 22
const stalk_length = 3
const longest_blade = 13

const pot: [Str; 2] = ["▜███████▛", " ▜█████▛ "]

const stem_style = colored(64)
const pot_style = colored(130)
const cut_style = colored(136)
const twine_style = Style { dim: true }
const subject_style = Style { color: :cyan, bold: true }

fn colored(number: u8) -> Style { Style { color: :numbered(number) } }

// A leaf darkens and then yellows as it makes less of the most that it could.
table leaf_style(percent: Int) -> Style {
  70..=100 => colored(76)
  40..=69  => colored(34)
  20..=39  => colored(28)
  10..=19  => colored(100)
  else     => colored(136)
}

table tomato_look(percent: Int) -> (Str, Style) {
  0..=4   => ("✿", colored(220))
  5..=29  => ("•", colored(113))
  30..=59 => ("●", colored(113))
  60..=99 => ("●", colored(214))
  else    => ("●", colored(196))
}

// `arrow` is the position of the part to point at.
pub fn draw(edit frame: Frame, plant: Vine, arrow: Size?, bottom: Int) {
  var drawing = Sketch.new()
  for row in 0..bottom + frame.rows { drawing.write(0, row, "┊", twine_style) }
  for depth, line in pot {
    drawing.write(-line.char_count() / 2, -1 - depth, line, pot_style)
  }

  for each in plant.parts {
    draw_part(edit drawing, each, natural_style(each, plant.parts))
  }

  if arrow is some(at) {
    draw_part(edit drawing, plant.parts[at], subject_style)
    draw_pointer(edit drawing, plant.parts[at])
  }

  // Tomatoes come last, so that no leaf hides one.
  for each in plant.parts {
    if each.organ is :cluster(cluster) { draw_tomatoes(edit drawing, joint_of(each), cluster) }
  }

  drawing.paint(edit frame, bottom)
}

// When the vine is taller than the frame, the frame shows where the player has scrolled to, or the
// part at the arrow, or else the top.
pub fn bottom_row(plant: Vine, arrow: Size?, rows: Size, scrolled_to: Int?) -> Int {
  tallest = plant.parts.max_by(each => each.place.height) else panic("a vine has a stem")
  top_in_view = row_of(tallest) + rows_per_node + 1 - rows
  wanted = if arrow is some(at) { pointer_row(plant.parts[at]) - 2 } else { top_in_view }
  max(min(scrolled_to else wanted, top_in_view), -pot.size)
}

fn row_of(shown: Part) -> Int { shown.place.height * rows_per_node - 1 }

fn natural_style(shown: Part, parts: [Part]) -> Style {
  if shown.organ is not :leaf(_) { return stem_style }
  leaf_style(light.percent_at(parts, shown.place) * light.vigor_percent(shown.age) / 100)
}

// Where a part joins its stem, in dots out from the main stem and up from the ground. Each part is
// drawn as if it pointed right, and is mirrored if it `is_left`.
data Joint { is_left: Bool, out: Int, up: Int }

// On the main stem, leaves alternate sides, and a cluster hangs opposite its leaf.
fn joint_of(shown: Part) -> Joint {
  up = row_of(shown) * dots_up
  match shown.place.lane {
    :left => Joint { is_left: true, out: lane_offset, up }
    :right => Joint { is_left: false, out: lane_offset, up }
    :middle => Joint {
      is_left: (shown.organ is :leaf(_)) == (shown.place.height % 2 == 1),
      out: 0,
      up,
    }
  }
}

// The main stem is two dots wide, at 0 and 1.
fn Joint.x(self, out: Int) -> Int {
  if @is_left { -@out - out } else { 1 + @out + out }
}

fn Joint.column(self, columns_out: Int) -> Int {
  @x(columns_out * dots_across).floor_div(dots_across)
}

fn draw_part(edit drawing: Sketch, shown: Part, style: Style) {
  joint = joint_of(shown)
  match shown.organ {
    :leaf(leaf) => draw_leaf(edit drawing, joint, leaf, shown.age, style)
    :shoot(shoot) if shown.place.lane is :middle => draw_main_stem(edit drawing, shoot, style)
    :shoot(shoot) => draw_side_shoot(edit drawing, joint, shoot, style)
    :cluster(cluster) => draw_stalk(edit drawing, joint, cluster, style)
    :removed => {}
  }
}

fn length_of(shoot: Shoot) -> Int { shoot.eaten * dots_per_node / part.node_cost }

fn tip_row(stem: Shoot) -> Int { length_of(stem) / dots_up }

fn draw_main_stem(edit drawing: Sketch, stem: Shoot, style: Style) {
  for y in 0..length_of(stem) - 1 {
    for x in 0..=1 { drawing.dot(x, y, style) }
  }

  if stem.is_stopped() { drawing.write(0, tip_row(stem), "╳", cut_style) }
}

// A side shoot with no nodes yet is a bud, which is a short stalk that forks at its end. These are
// its dots, out from the main stem and up from its joint.
//
//   3       ##
//   2      ##
//   1    ##  ##
//   0  ##
//      12345678
const bud_dots = [(1, 0), (2, 0), (3, 1), (4, 1), (5, 2), (6, 2), (6, 3), (7, 3), (7, 1), (8, 1)]

// A side shoot curves out to its lane by its first node, and then climbs.
fn draw_side_shoot(edit drawing: Sketch, joint: Joint, shoot: Shoot, style: Style) {
  if shoot.nodes() == 0 {
    for (out, up) in bud_dots {
      drawing.dot(joint.x(out - lane_offset), joint.up + up, style)
    }

    return
  }

  for out in 1..=lane_offset {
    rise = (dots_per_node - 2) * out.pow(4) / lane_offset.pow(4)
    drawing.dot(joint.x(out - lane_offset), joint.up + rise, style)
  }

  for up in dots_per_node - 2..=length_of(shoot) + 1 {
    drawing.dot(joint.x(0), joint.up + up, style)
  }
}

// A leaf is a toothed blade on an arching stalk, which droops as it ages.
fn draw_leaf(edit drawing: Sketch, joint: Joint, leaf: Leaf, age: Size, style: Style) {
  scale = (F64(leaf.size) / F64(part.full_leaf)).sqrt()
  blade_length = nearest(scale * F64(longest_blade))
  length = stalk_length + blade_length
  droop = F64(min(age, 10)) / 2.5 - 2.0
  for out in 1..=length {
    along = F64(out) / F64(length)
    midrib = joint.up + nearest((along * pi).sin() - droop * along * along)
    along_blade = F64(max(out - stalk_length, 0)) / F64(blade_length)
    tooth = if out % 3 == 0 { 0.6 } else { 1.0 }
    spread = nearest(2.9 * scale * tooth * (along_blade.pow(0.75) * pi).sin())
    for y in midrib - spread..=midrib + spread { drawing.dot(joint.x(out), y, style) }
  }
}

fn nearest(dots: F64) -> Int {
  dots.round().to_int() else panic("a leaf is a few dots long")
}

fn draw_stalk(edit drawing: Sketch, joint: Joint, cluster: Cluster, style: Style) {
  for out in 1..=(cluster.tomatoes.size + 1) * dots_across {
    drawing.dot(joint.x(out), joint.up + if out % 4 == 0 { 0 } else { 1 }, style)
  }
}

// Tomatoes hang below the stalk and along it by turns.
fn draw_tomatoes(edit drawing: Sketch, joint: Joint, cluster: Cluster) {
  for position, size in cluster.tomatoes {
    (glyph, color) = tomato_look(100 * size / part.full_tomato)
    drawing.write(joint.column(position + 2), joint.up / dots_up - 1 + position % 2, glyph, color)
  }
}

fn pointer_row(subject: Part) -> Int {
  if subject.is_main_stem() and subject.organ is :shoot(stem) {
    tip_row(stem)
  } else {
    row_of(subject)
  }
}

fn draw_pointer(edit drawing: Sketch, subject: Part) {
  joint = joint_of(subject)
  columns_out = match subject.organ {
    // A new shoot is still a bud on the main stem, well short of its lane.
    :shoot(shoot) if shoot.nodes() == 0 => -5
    :shoot(_) => 2
    else => 9
  }

  arrow = if joint.is_left { "►" } else { "◄" }
  drawing.write(joint.column(columns_out), pointer_row(subject), arrow, subject_style)
}
