import ./samples

fn why_no_rem(lines: Str) -> Text {
  setup = samples.setup_of("generation g; add mov push; {lines}")
  reason_for(:rem, setup.supported, setup.known.recipes).message()
}

test why_no_rem {
  ""                                       => "it has no recipe"
  "recipe rem d a b; add d a b; div d d b" => "div has no recipe (rem -> div)"
  "recipe rem d a b; rem d b a"            => "its recipes are circular (rem -> rem)"
}

test "a refusal's chain passes over steps that can be built, and may lead into a circle" {
  lines = "recipe rem d a b; sub d a b; div d d b; recipe sub d a b; add d a b"
    + "; recipe div d a b; mul d a b; recipe mul d a b; div d a b"
  expect why_no_rem(lines) == "its recipes are circular (rem -> div -> mul -> div)"
}

test "if the recipes are complete, it's registers that are short" {
  expect why_no_rem("recipe rem d a b; add d a b")
    == "its recipes would overwrite a value that's still needed (the generation lacks pop, jmp)"
}
