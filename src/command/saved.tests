// Reads back what a run has saved on the simulated machine.
import codec
import server/scenarios { read_file, read_file_bytes }
import ../board { Paint }
import ../helpers { attribute, next_column }
import ../output { Format }

// A picture's rows of colors, from the floor up.
pub type Pixels = List<List<List<u8>>>

// Reads a picture in the folder "out".
pub fn read_picture(name: Str, format: Format) -> Pixels? {
  match format {
    :svg => read_svg("out/{name}.svg")
    :ppm => read_ppm("out/{name}.ppm")
  }
}

pub fn read_ppm(path: Str) -> Pixels? {
  file = try read_file_bytes(path)
  (size, some(colors)) = file[3..].cut_bytes("\n255\n") else panic("{path} has no header")
  [some(width), some(height)] = size.words().map(word => word.to_int()) else panic("bad size")
  expect colors.size == width * height * 3
  colors.chunks(width * 3).map(row => row.chunks(3).map(color => copy color)).reversed()
}

pub fn read_svg(path: Str) -> Pixels? {
  svg = try read_file(path)
  elements = svg.split('<').list()
  rect = elements.first_where(each => each.starts_with(`rect id="second"`)) else panic("no ground")
  ground = List.filled(whole_number(attribute(rect, "width")), fill_of(rect))
  var rows = List.filled(whole_number(attribute(rect, "height")), ground)
  for layer in elements.filter(each => each.starts_with("path class=")) {
    color = fill_of(layer)
    for strip in attribute(layer, "d").split('M').filter(each => not each.is_empty()) {
      numbers = strip.split_in(ascii_set(" hvHz")).filter_map(each => each.to_int())
      [left, y, width, 1, end] = numbers else panic("{strip} isn't a strip")
      expect end == left
      for x in left..left + width { rows[y][x] = color }
    }
  }

  rows.reversed()
}

fn fill_of(element: Str) -> List<u8> {
  codec.from_hex(attribute(element, "fill")[1..]) else panic("{element} has no color")
}

pub fn whole_number(text: Str) -> Int { text.to_int() else panic("{text} isn't a number") }

// The colors of a plan that names none.
pub fn color_of(paint: Paint) -> List<u8> {
  match paint {
    :first => [0x14, 0x21, 0x3d]
    :second => [0xf4, 0xec, 0xd8]
    :bare => [0x90, 0x90, 0x90]
  }
}

// Joins the panels by their names alone, as the muralist would.
pub fn reassembled(read_panel: fn(Str) -> Pixels?) -> Pixels {
  var whole: Pixels = [], number = 1
  loop {
    var band = read_panel("A{number}") else break
    var letters = "B"
    while read_panel("{letters}{number}") is some(panel) {
      expect panel.size == band.size
      for y, row in panel { band[y].extend(row) }
      letters = next_column(letters)
    }

    whole.extend(band)
    number += 1
  }

  whole
}

pub fn enlarged(pixels: Pixels, zoom: Int) -> Pixels {
  pixels.flat_map(row => List.filled(zoom, row.flat_map(color => List.filled(zoom, color))))
}

// Returns the text of every pattern in the folder, by its sheet's name.
pub fn saved_patterns(folder: Str) -> Map<Text, Text> {
  paths = scenarios.main_host().edit_disk(disk => disk.files.keys())
  Map.of_pairs(paths.filter_map(path => {
    name = try (try path.strip_prefix("{folder}/pattern-")).strip_suffix(".svg")
    if name == "key" { none } else { ("{name}", try read_file(path)) }
  }))
}
