// The size that each instruction would have if there were always registers to spare, so that no
// expansion added a move or a push. refit.stet uses these to skip searches that can't help.
import ./bytecode { Op, Ops }
import ./chains { Graph }
import ./helper
import ./layout
import ./recipe { Recipe }

const max_number_size = 5

pub type Ideals {
  // By opcode, and then by the bytes of the instruction's number.
  sizes: List<[Size; max_number_size + 1]>,
  first_helper: i32,
  are_moves_idle: Bool,  // Whether a recipe's own moves take no bytes.
}

pub fn Ideals.new(graph: Graph, helpers: Ops, are_moves_idle: Bool) -> Ideals {
  var ideals = Ideals {
    sizes: List.filled(Op.all.size, [layout.enormous; max_number_size + 1]),
    first_helper: graph.first_helper,
    are_moves_idle,
  }

  for op in Op.all {
    if graph.supported.has(op) {
      for number_size, edit size in ideals.sizes[Int(op)] {
        size = layout.shortest_size(op, number_size)
      }
    }
  }

  calls =
    Op.all.filter(op => helpers.has(op)).filter_map(op => helper.call_recipe(op, graph.supported))
  loop {
    before = copy ideals.sizes
    for way in calls { ideals.allow(way) }
    for way in graph.recipes.value {
      if not graph.supported.has(way.op) { ideals.allow(way) }
    }

    if ideals.sizes == before { return ideals }
  }
}

fn Ideals.allow(edit self, way: Recipe) {
  for number_size in 0..=if way.op.number is :absent { 0 } else { max_number_size } {
    size = @of_recipe(way, number_size)
    edit best = @sizes[Int(way.op)][number_size]
    best = min(best, size)
  }
}

pub fn Ideals.of(self, op: Op, number_size: Size) -> Size { @sizes[Int(op)][number_size] }

pub fn Ideals.of_recipe(self, way: Recipe, number_size: Size) -> Size {
  var size = 0
  for at, step in way.code {
    if step.op is :mov and @are_moves_idle { continue }
    size += @of(step.op, way.numbers[at].size(step, number_size, @first_helper))
  }

  size
}
