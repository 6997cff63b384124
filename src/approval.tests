import ./script { Script, Section }

test "an edit to a step, or to its direction, gives it another code" {
  var codes = Set<Text>()
  for version in 0..500 {
    for direction in plan.Direction.all {
      section = Section { instructions: "drop {version}", loses_data: true }
      script = Script { name: "1.sql", tables: [], up: section, down: section }
      code = code_of(Step { direction, script })
      expect code.size == 8 and codes.add(code)
    }
  }
}
