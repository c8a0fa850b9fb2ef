import ./helpers { asked }
import ./season { Season }
import ./walk

// What an 80-column terminal leaves for the picture.
const columns = 41

fn drawn(plant: Vine, rows: Size) -> Text { pointing_at(plant, plant.question(), rows) }

fn pointing_at(plant: Vine, arrow: Size?, rows: Size) -> Text {
  var frame = Frame.new((columns, rows))
  draw(edit frame, plant, arrow, bottom_row(plant, arrow, rows, none))
  frame.text()
}

// The vine at each decision of a season in which everything is kept.
fn wild_vines() -> List<Vine> {
  var game = Season.new(3), vines = List<Vine>()
  while not game.is_over() {
    if game.plant.question() is some(at) {
      vines.push(game.plant)
      game.tend(at, :keep)
    }

    game.pass_week()
  }

  vines
}

test "the part that's being decided is always in view" {
  for plant in wild_vines() {
    screen = drawn(plant, 20)
    expect screen.count("►") + screen.count("◄") == 1
  }
}

test "the arrow is level with the part that's being decided, and points in from its side" {
  for plant in wild_vines() {
    subject = plant.parts[asked(plant)]
    line = drawn(plant, 80).lines()[80 - pot.size - 2 * subject.place.height].char_list()
    if joint_of(subject).is_left {
      expect line[..columns / 2].has('►')
    } else {
      expect line[columns / 2..].has('◄')
    }
  }
}

test "every flower and tomato is drawn, and none hides another" {
  for plant in wild_vines() {
    screen = drawn(plant, 80)
    borne =
      plant.parts.sum(one => if one.organ is :cluster(cluster) { cluster.tomatoes.size } else { 0 })
    expect screen.count("✿") + screen.count("•") + screen.count("●") == borne
  }
}

test "a kept, a thinned and a pinched leaf look different" {
  screens = part.Choice.all.map(choice => {
    var plant = Vine.new()
    plant.tend(asked(plant), choice)
    drawn(plant, 20)
  })

  expect Set.of(screens).size == 3
}

test "a leaf darkens in the shade, and yellows as it ages there" {
  young = Part { place: part.Place { lane: :middle, height: 1 }, organ: :leaf(Leaf { size: 40 }) }
  canopy = List.filled(3, Part { ..young, place: part.Place { lane: :middle, height: 2 } })
  expect natural_style(young, []) == colored(76)
  expect natural_style(young, canopy) == colored(34)
  expect natural_style(Part { ..young, age: 16 }, canopy) == colored(136)
}

test "only a tomato that would sell is drawn red" {
  expect tomato_look(100) == ("●", colored(196))
  expect tomato_look(each(0..100)) != tomato_look(100)
}

test "the picture has a red tomato for each one that's full size" {
  var seen = 0
  for plant in wild_vines() {
    var frame = Frame.new((columns, 80))
    draw(edit frame, plant, plant.question(), -pot.size)
    red = frame.runs()
      .sum(row => row.sum(run => if run.style == colored(196) { run.text.count("●") } else { 0 }))
    expect red == plant.parts.sum(one => match one.organ {
      :cluster(cluster) => cluster.tomatoes.count(size => size == 100)
      else => 0
    })

    seen += red
  }

  expect seen > 0
}

test "a tomato that's one unit short isn't drawn red" {
  var bearer = Part {
    place: part.Place { lane: :middle, height: 1 },
    organ: :cluster(Cluster.new(1)),
  }

  for _ in 0..5 { bearer.grow(bearer.need()) }
  bearer.grow(bearer.need() - 1)
  :cluster(cluster) = bearer.organ else panic("it hasn't been picked")
  expect cluster.tomatoes == [99]

  var drawing = Sketch.new(), frame = Frame.new((columns, 2))
  draw_tomatoes(edit drawing, Joint { is_left: false, out: 0, up: 0 }, cluster)
  drawing.paint(edit frame, -1)
  expect frame.runs()[1].first_where(run => run.text == "●")?.style == colored(214)
}

test "a topped vine shows the cut, at the top of its stem" {
  for whole in wild_vines() {
    var topped = copy whole
    topped.tend(part.main_stem, :pinch)
    stem = drawn(topped, 80).lines().map(line => "{line.char_list()[columns / 2]}").join("")
    (twine, some(below)) = stem.cut_text("╳") else panic("the cut isn't drawn")
    expect twine.chars.all(char => char == '┊') and not below.contains("┊")
    expect not drawn(whole, 80).contains("╳")
  }
}

test "the arrow is in view at every part of a walk, and in its own place" {
  vines = wild_vines()
  for index in 0..vines.size by 10 {
    (plant, stops) = (vines[index], walk.route(vines[index].parts))
    var places = Set<(Int, Int)>()
    for at in stops {
      screen = pointing_at(plant, at, 20)
      expect screen.count("►") + screen.count("◄") == 1
      for row, line in pointing_at(plant, at, 80).lines() {
        if line.char_list().find_where(char => char is '►' | '◄') is some(column) {
          places.add((column, row))
        }
      }
    }

    expect places.size == stops.size
  }
}
