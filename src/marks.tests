// Town fields that end in the mark of a footnote.
import ./samples { prefix_list, tagged_rows }

test "a note's mark is no initial" {
  input = """
    municipio,estado
    Guadalupe b/,Chihuahua
    Guadalupe c/,Chihuahua
    Guadalupe (c),Chihuahua
    Santiago p/,
    Santiago [P],
    León 1/,
    Santiago P.,
    """
  expect tagged_rows(input, prefix_list) == [
    "Guadalupe b/,Chihuahua,08028,exact: Guadalupe (Chihuahua); stated state,",
    "Guadalupe c/,Chihuahua,08028,exact: Guadalupe (Chihuahua); stated state,",
    "Guadalupe (c),Chihuahua,08028,exact: Guadalupe (Chihuahua); stated state,",
    "Santiago p/,,19049,exact: Santiago (Nuevo Leon),",
    "Santiago [P],,19049,exact: Santiago (Nuevo Leon),",
    "León 1/,,11020,exact: Leon (Guanajuato),",
    "Santiago P.,,10032,abbreviated: Santiago Papasquiaro (Durango),",
  ]
}
