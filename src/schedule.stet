// Puts regions and lone formulas in dependency order. Regions that feed each other share a loop.
// If no loop can run them, they're cut into pieces that can be ordered.
import graph { Graph }
import ./grid { Address, Axis, Strip }
import ./region { Region }
import ./sheet { Sheet }

// All or part of a region, or else a lone formula.
pub data Piece { region: Int?, strip: Strip }

// On each turn, the pieces run in this order. They're all parts of regions, along `axis`.
pub data Loop { axis: Axis, is_backward: Bool, pieces: List<Piece> }

pub type Step = single(Address) | repeat(Loop)

// Constants outside the regions need nothing, so they're left out.
pub fn order(source: Sheet, regions: [Region]) -> List<Step> {
  var steps = List<Step>()
  var pending = Web.new(source, regions, all_pieces(source, regions)).knots().reversed()
  while pending.pop() is some(pieces) {
    if pieces is [only] and only.region is none {
      steps.push(:single(only.strip.start()))
      continue
    }

    knot = Web.new(source, regions, pieces)
    if knot.as_loop() is some(whole) {
      steps.push(:repeat(whole))
    } else {
      pending.append(Web.new(source, regions, knot.cut()).knots().reversed())
    }
  }

  steps
}

fn all_pieces(source: Sheet, regions: [Region]) -> List<Piece> {
  var pieces =
    List.filled_by(regions.size, index => Piece { region: index, strip: regions[index].strip })
  covered = region.covered_cells(regions)
  for cell, written in source.cells {
    if written is not :literal(_) and not covered.has(cell) {
      pieces.push(Piece { region: none, strip: Strip.single(:down, cell) })
    }
  }

  pieces.sorted_by(piece => piece.strip.end())
}

data Node { cell: Address, piece: Int, is_exception: Bool }

// Some pieces, and which of their cells need which. The exceptions are the last nodes.
type Web { pieces: List<Piece>, nodes: List<Node>, needs: Graph }

fn Web.new(source: Sheet, regions: [Region], take pieces: List<Piece>) -> Web {
  var nodes = List<Node>()
  for index, piece in pieces {
    for position in piece.strip.first..=piece.strip.last {
      is_exception = piece.region is some(owner) and regions[owner].exceptions.has(position)
      nodes.push(Node { cell: piece.strip.at(position), piece: index, is_exception })
    }
  }

  nodes.sort_by(node => node.is_exception)
  var numbers = Map<Address, Int>()
  for number, node in nodes { numbers[node.cell] = number }

  needs = Graph.of(nodes, (edges, node) => {
    edges.add_all(source.sources(node.cell).filter_map(cell => numbers.get(cell)))
  })

  Web { pieces, nodes, needs }
}

// Which pieces need which, going by the first `count` nodes and the needs that pass `counts`.
fn Web.piece_needs(self, count: Int, counts: fn(Node, Node) -> Bool) -> Graph {
  var needed = List.filled(@pieces.size, Set<Int>())
  for number, node in @nodes[..count] {
    for other in @needs.successors(number) {
      if counts(node, @nodes[other]) { _ = needed[node.piece].add(@nodes[other].piece) }
    }
  }

  Graph.of_lists(needed.map(pieces => pieces.keys()))
}

// The groups of pieces that all need each other, each after the groups that it needs.
fn Web.knots(self) -> List<List<Piece>> {
  groups = @piece_needs(@nodes.size, (_, _) => true).strongly_connected_components().to_lists()
  groups.map(group => group.sorted().map(index => @pieces[index]))
}

fn Web.shared_axis(self) -> Axis? {
  axis = @pieces[0].strip.axis
  if @pieces.all(piece => piece.region is not none and piece.strip.axis == axis) {
    axis
  } else {
    none
  }
}

fn Web.as_loop(self) -> Loop? { @loop_for(try @shared_axis(), @nodes.size) }

// A loop that meets the needs of the first `count` nodes.
fn Web.loop_for(self, axis: Axis, count: Int) -> Loop? {
  ahead = @piece_needs(count, (node, other) => other.cell.position(axis) > node.cell.position(axis))
  behind =
    @piece_needs(count, (node, other) => other.cell.position(axis) < node.cell.position(axis))
  is_backward = not ahead.targets.is_empty()
  if is_backward and not behind.targets.is_empty() { return none }

  level =
    @piece_needs(count, (node, other) => other.cell.position(axis) == node.cell.position(axis))
  turn = level.reverse_toposort() catch graph.Cycle(_) { return none }
  Loop { axis, is_backward, pieces: turn.map(index => @pieces[index]) }
}

// The node that's most to blame for there being no loop.
fn Web.culprit(self) -> Int {
  if @shared_axis() is some(axis) {
    counts = List.filled_by(@nodes.size, number => number + 1)
    return counts.partition_point(count => @loop_for(axis, count) is not none)
  }

  @nodes.find_min_by(
    node => (@pieces[node.piece].region is not none, @pieces[node.piece].strip.length())
  ) else panic("a knot has cells")
}

// Cuts the pieces to separate the culprit, the cells that depend on it and the cells that don't.
// No knot can span two of those, so every cut leaves smaller knots, and `order` ends.
fn Web.cut(self) -> List<Piece> {
  culprit = @culprit()
  is_later = @needs.ancestors(List.filled_by(@nodes.size, number => number == culprit))
  var sides = Map<Address, (Bool, Bool)>()
  for number, node in @nodes { sides[node.cell] = (is_later[number], number == culprit) }

  var parts = List<Piece>()
  for piece in @pieces {
    strip = piece.strip
    for run in strip.cells().chunks_by(cell => sides.get(cell)) {
      parts.push(Piece { ..piece, strip: Strip.spanning(strip.axis, run) })
    }
  }

  parts
}
