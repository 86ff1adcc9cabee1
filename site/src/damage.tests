// The ways in which a case's file can be unreadable.

pub table Damage | text: Str {
  stranger       | `{"number":50,"groups":[[20]]}`
  named_twice    | `{"number":50,"accusation":{"first":1,"second":1,"cologne":2}}`
  absent_sniffed | `{"court":"small","number":50,"groups":[[8]]}`
  absent_accused | `{"court":"county","number":50,"accusation":{"first":1,"second":2,"cologne":12}}`
  absent_marked  | `{"court":"night","number":50,"marks":[{"person":12,"role":"stinker"}]}`
  no_such_court  | `{"court":"moon","number":50}`
  no_such_case   | `{"number":100000}`
  no_number      | `{"groups":[[1]]}`
  two_numbers    | `{"number":50,"number":51}`
  wrong_type     | `{"number":50,"advised":"twice"}`
  not_a_file     | `[50]`
  null           | `null`
}
