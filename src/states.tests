test "every state is read by its title, its other names and its number" {
  state = each(State.all)
  expect read(state.title) == state
  expect read("{Int(state) + 1}") == state
  for name in state.other_names() { expect read(name) == state }
}

expect read("MICHOACÁN DE OCAMPO") == :michoacan
expect read("S.L.P.") == :san_luis_potosi
expect read("Q. Roo") == :quintana_roo and read("Qro.") == :queretaro
expect read("Edo. Méx.") == :mexico and read("México, D.F.") == :mexico_city
expect read("Estado: Oaxaca") == :oaxaca
expect read("07") == :chiapas and read("20 Oaxaca") == :oaxaca
expect read("Chihuhua") == :chihuahua
expect read("Baja California S.") == :baja_california_sur

test "a state isn't guessed" {
  expect read(each("", "0", "33", "Chi", "Baja", "Texas", "21 Oaxaca", "Estado de")) is none
}

test "a typo makes no abbreviation of a full name, nor a full name of an abbreviation" {
  expect State.jalisco.is_written_out_in(each("JALISOC", "Edo. de Jalisco", "Jali sco"))
  expect not State.mexico.is_written_out_in(each("EDOMEZ", "EDO. MÉX.", "15"))
}
