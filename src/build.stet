// Makes one generation's build of a program.
import ./bytecode { Op, Ops, Program }
import ./chains { Graph }
import ./image
import ./recipe { Recipe }
import ./rewrite

pub data Build { bytes: List<u8>, replaced: Size }

pub data Refusal { op: Op }

pub fn make(program: Program, supported: Ops, recipes: [Recipe]) -> Build {
  var graph = Graph(supported, recipes)
  surveys = program.routines.map(routine => rewrite.survey(edit graph, routine))
  choices = graph.solve()
  for survey in surveys {
    for placement in survey.placements {
      if choices[placement.node] is none {
        fail Refusal { op: graph.nodes[placement.node].site.instruction.op }
      }
    }
  }

  routines = List.filled_by(surveys.size, i => {
    rewrite.expand(program.routines[i], surveys[i], graph, choices)
  })

  Build {
    bytes: image.encode(Program { routines }),
    replaced: surveys.sum(survey => survey.placements.size),
  }
}
