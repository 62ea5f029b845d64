// Says where the bytes of a build go, a routine at a time.
import ./build
import ./bytecode { Position, Program }
import ./catalog { Catalog }
import ./source { Source }
import ./trace { Trace }
import ./usage

pub fn each_line<E>(traced: Trace, given: Source, known: Catalog, visit: fn(Str) fails E) {
  Trace { made, merged, twins, planner, plan, file, .. } = traced
  var uses_by_node = Map<u32, Text>()
  for i, routine in planner.program.routines {
    dropped = twins.sharing(i)[1..].map(twin => merged.given.routines[twin].name[..])
    also = if dropped.is_empty() { "" } else { ", also for {dropped.join(" ")}" }
    visit("routine {i}, {routine.name}: {bytes(file.sizes[i])}{also}")
    for lacked in planner.surveys[i].missing {
      position = Position { routine: i, at: lacked.at }
      (start, end) = traced.span(position)
      node = lacked.site_ref.node
      uses = uses_by_node.get_or_insert_by(
        node,
        () => usage.text(plan.graph, plan.choices, [node], known),
      )
      op = routine.code[lacked.at].op
      visit(
        "  {i}:{start} {given.place(merged.original(position))} {op}: {bytes(end - start)}{uses}"
      )
    }
  }

  for k, body in plan.bodies {
    i = planner.program.routines.size + k
    candidate = planner.candidates[body.candidate]
    calls = call_count(file.program, i).with_noun("call", "calls")
    worth =
      build.saving(planner, made, candidate.op).map(saved => "saves {bytes(saved)}") else "needed"
    uses = usage.text(plan.helper_graph, body.choices, candidate.survey.nodes(), known)
    visit("routine {i}, helper {candidate.op}: {bytes(file.sizes[i])}, {calls}, {worth}{uses}")
  }
}

fn bytes(count: Int) -> Text { count.with_noun("byte", "bytes") }

fn call_count(program: Program, callee: Size) -> Int {
  program.routines.sum(
    routine => routine.code.count(it => it.op.number is :routine and it.number == callee)
  )
}
