import random
import ./arranging { Arranger, Choices }
import ./branches
import ./convert
import ./model
import ./moves { Mover }
import ./packing
import ./pieces
import ./quick/large_lands
import ./samples

fn string_of(land: Position, max_paths: Size = Purpose.search.max_paths) -> List<u8> {
  var canonizer = Canonizer { ..Canonizer.new(:search), settler: Settler.new(max_paths) }
  var output = List<u8>()
  canonizer.add_string(land, edit output)
  output
}

// Returns the same land with its dots renamed, its lists shuffled, its cycles turned, and some of
// its regions mirrored.
fn scrambled(land: Position, edit rng: random.Rng) -> Position {
  var names = List.filled_by(land.free.size, dot => Size(dot)), regions = convert.regions(land)
  rng.shuffle(edit names)
  rng.shuffle(edit regions)
  var other = Position { free: land.free }
  for dot, name in names { other.free[name] = land.free[dot] }
  for edit region in regions {
    rng.shuffle(edit region)
    is_mirrored = rng.below(2) == 0
    for edit boundary in region {
      boundary.rotate_left(rng.below(boundary.size))
      if is_mirrored { boundary.reverse() }
      other.add_boundary(boundary.map(dot => names[dot]))
    }

    other.end_region()
  }

  other
}

// Whether some renaming of the dots makes two lands the same, but for order and mirrored regions.
// It tries all that keep each dot's free connections and number of places.
fn are_alike(a: Position, b: Position, names: List<Int> = []) -> Bool {
  dots = Set.of(a.places).keys()
  if names.size == dots.size {
    return sorted_regions(a, dot => names[dots.find(dot) else -1]) == sorted_regions(b, dot => dot)
  }

  dot = dots[names.size]
  Set.of(b.places).any(name => {
    not names.has(name)
      and a.free[dot] == b.free[name]
      and a.places.count(each => each == dot) == b.places.count(each => each == name)
      and are_alike(a, b, names + List.filled(1, Int(name)))
  })
}

fn sorted_regions(land: Position, rename: fn(Int) -> Int) -> List<model.Region> {
  convert.regions(land)
    .map(region => {
      cycles = region.map(boundary => boundary.map(rename))
      both = [cycles, cycles.map(cycle => cycle.reversed())]
      both.map(way => way.map(model.least_rotation).sorted()).sorted()[0]
    })
    .sorted()
}

test "a land has one string, however it's drawn" (seed: u64, max_free: u8) {
  var rng = random.new(seed)
  game = samples.random_game(seed, max_free: Int(max_free) % 24)
  for land in convert.lands(convert.of_game(game)) {
    for _ in 0..5 {
      expect string_of(scrambled(land, edit rng)) == string_of(land)
    }
  }
}

test "a string unpacks to the land that it was made from" (seed: u64) {
  for land in convert.lands(convert.of_game(samples.random_game(seed, max_free: 9))) {
    expect are_alike(land, packing.unpack(string_of(land)))
  }
}

// An arrangement keeps the dots' numbers, so no renaming has to be searched for.
test "a large land is only rearranged, and has one string" (seed: u64) {
  var rng = random.new(seed), arranger = Arranger.new(), choices = Choices.new()
  dots = List.filled(rng.between(10, 63), rng.between(3, 8))
  land = large_lands.grown(seed, dots, u32(rng.between(2, 3)))
  arranger.prepare(land)
  arranger.arrange(land, edit choices)
  expect arranger.arranged.is_tidy() and arranger.arranged.free == land.free
  expect sorted_regions(arranger.arranged, dot => dot) == sorted_regions(land, dot => dot)
  expect string_of(scrambled(land, edit rng)) == string_of(land)
}

// Fingerprints can't tell these lands' places apart, so the ties have to be tried.
test "a symmetric land has one string" {
  shape = each(
    "abcd|ab|cd",
    "abcd|abcd",
    "a|a|ab|b|b|bc|c|c|ca",
    "abcdef|ab|cd|ef",
    "abcdefgh|abef|cdgh",
    "abc|ade|bdf|cef",
    "ab.cd.ef|ag|bh|ci|dj|ek|fl|gh|ij|kl",
    "a.b.c|ad|be|cf|dg|eh|fi|gj|hkl",
    "ab.cd.ef.gh.ij.kl|ab|cd|ef|gh|ij|kl",
  )

  var rng = random.new(1)
  land = convert.parse(shape, "1".repeat(12))
  for _ in 0..20 {
    expect string_of(scrambled(land, edit rng)) == string_of(land)
  }
}

test "mirroring only one of a region's boundaries makes a different land" {
  expect string_of(convert.parse("abc.def", "123123"))
    != string_of(convert.parse("abc.fed", "123123"))
}

test "thirteen equal loops don't take 13! tries" {
  pairs = List.filled_by(13, i => [u8(97 + 2 * i), u8(98 + 2 * i)].utf8_lossy())
  land = convert.parse("{pairs.join(".")}|{pairs.join("|")}", "1".repeat(26))
  var rng = random.new(1)
  expect string_of(scrambled(land, edit rng)) == string_of(land)

  // With the large region first, all 26 dots are open at once, and the format takes 333 bits.
  expect string_of(land).size <= 42
}

test "a land that comes up again gets the same string" (seeds: [u64; 4]) {
  var canonizer = Canonizer.new(:search)
  lands = seeds.flat_map(seed => convert.lands(convert.of_game(samples.random_game(seed, 10))))
  for land in lands + lands {
    var output = List<u8>()
    canonizer.add_string(land, edit output)
    expect output == string_of(land)
  }
}

// Returns a land with seven branches. Each is a row of regions that leads to some random land, so
// they look alike from the middle, which is a boundary, a region or a dot.
fn branching_land(edit rng: random.Rng) -> Position {
  var free: List<Size> = List.filled(7, 1), regions = List<model.Region>()
  roots = List.filled_by(7, dot => dot)
  match rng.below(3) {
    0 => regions.push([roots])
    1 => regions.push(roots.map(root => List.filled(1, root)))
    else => {
      for root in roots { regions.push([[root, free.size]]) }
      free.push(7)
    }
  }

  length = rng.between(1, 4)
  for root in roots {
    var tip = root
    for _ in 0..length {
      regions.push([[tip, free.size]])
      tip = free.size
      free.push(1)
    }

    game = samples.random_game(u64(rng.below(1 << 32)), max_free: 8)
    land = convert.lands(convert.of_game(game)).first() else convert.parse("a", "2")
    var added = convert.regions(land)
      .map(region => { region.map(boundary => boundary.map(dot => free.size + dot)) })
    added[0].push([tip])
    regions.append(added)
    free.extend(land.free)
  }

  convert.lands(convert.of_regions(regions, free))[0]
}

test "branches that differ far from the middle aren't tried in every order" (seed: u64) {
  // With no real limit on paths, it's sharpening that has to keep the strings few.
  var rng = random.new(seed), output = List<u8>()
  var canonizer = Canonizer { ..Canonizer.new(:search), settler: Settler.new(1 << 20) }
  land = branching_land(edit rng)
  canonizer.add_string(land, edit output)

  // There are 5,040 orders. Each branch may still have two ways round.
  expect canonizer.settler.seen.size <= 1 << 7
  expect string_of(scrambled(land, edit rng), 1 << 20) == output
}

// Any order of work that multiplies the copies' ties runs out of time here.
test "thirty copies of small drawings soon get one string, however they lie" (seed: u64) {
  set_time_limit(60s)
  var rng = random.new(seed)
  for layout in samples.Layout.all {
    land = samples.copies_of_drawings(seed, 30, layout)
    expect string_of(scrambled(land, edit rng)) == string_of(land)
  }
}

// A land that was over the limit in one drawing and under it in another would get two strings.
test "a land has one string, whatever the limit on paths" (seed: u64, layout: samples.Layout) {
  var rng = random.new(seed)
  game = samples.random_game(seed, max_free: rng.below(24))
  few_copies = samples.copies_of_drawings(seed, rng.between(2, 4), layout)
  for land in convert.lands(convert.of_game(game)) + [few_copies] {
    for max_paths in [1, 2, 3, 5, 8, 13, 21, 34, 55] {
      expect string_of(scrambled(land, edit rng), max_paths) == string_of(land, max_paths)
    }
  }
}

test "a land's standard drawing is the same land" (seed: u64, layout: samples.Layout) {
  var arranger = Arranger.new()
  game = samples.random_game(seed, max_free: 20)
  for land in convert.lands(convert.of_game(game)) + [samples.copies_of_drawings(seed, 8, layout)] {
    arranger.prepare(land)
    standard = pieces.standard_drawing(land, arranger.prints)
    expect standard.is_tidy() and standard.free == land.free
    expect sorted_regions(standard, dot => dot) == sorted_regions(land, dot => dot)
  }
}

// The two rings look alike from every dot, and differ in which of their dots share a region.
test "a land's string says how many copies it has of each drawing" {
  var rng = random.new(1), strings = Set<List<u8>>()
  for odd_ones in 0..=12 {
    var regions: List<model.Region> = [[]]
    for index in 0..12 {
      regions[0].push(List.filled_by(6, at => 6 * index + at))
      pairs = if index < odd_ones { [(0, 1), (2, 5), (3, 4)] } else { [(0, 1), (2, 3), (4, 5)] }
      for (a, b) in pairs { regions.push([[6 * index + a, 6 * index + b]]) }
    }

    land = convert.of_regions(regions, List.filled(72, 1))
    expect string_of(scrambled(land, edit rng)) == string_of(land)
    strings.add(string_of(land))
  }

  expect strings.size == 13
}

// The searches only compare neighbors. The boundary that each of two orders starts at may be apart.
test "copies of a boundary stay side by side in a land's standard drawing" (seed: u64) {
  land = packing.unpack(string_of(samples.copies_of_drawings(seed, 20, :side_by_side)))
  for index, region in convert.regions(land) {
    if region.size < 20 { continue }
    var shapes = region.map(dots => branches.shape(land, index, dots.map(dot => Size(dot))))
    shapes.dedup()
    expect shapes.size <= Set.of(shapes).size + 2
  }
}

test "a land with many ties gets the same string when it comes up again" (seed: u64) {
  var rng = random.new(seed), canonizer = Canonizer.new(:search)
  lands = samples.Layout.all.map(layout => samples.copies_of_drawings(seed, 6, layout))
  for land in lands + lands.map(each => scrambled(each, edit rng)) + lands {
    var output = List<u8>()
    canonizer.add_string(land, edit output)
    expect output == string_of(land)
  }
}

test "the ties that a move in each of many loops leaves are settled only once" {
  var regions = List<model.Region>(), free: List<Size> = [40]
  for dot in 1..=12 {
    regions.append([[[0, dot]], [[0, dot]]])
    free.push(1)
  }

  var canonizer = Canonizer.new(:search), mover = Mover.new(3), output = List<u8>(), searches = 0
  mover.each_successor(convert.of_regions(regions, free), next => {
    canonizer.settler = Settler.new(Purpose.search.max_paths)
    canonizer.add_string(convert.lands(next)[0], edit output)
    searches += Int(not canonizer.settler.seen.is_empty())
  })

  // A curve in a loop either joins its two dots, or is another loop.
  expect searches == 2
}
