{"canon":{"title":"Test","characters":[
  [1,{"name":"Ann","pronouns":"they"}],[2,{"name":"Bor","pronouns":"they"}],
  [3,{"name":"Cai","pronouns":"they"}],[4,{"name":"Dun","pronouns":"they"}]],
  "facts":[[5,{"statement":{"born":[1,231]},"source":""}],
    [6,{"statement":{"parent":[1,4]},"source":""}],
    [7,{"statement":{"parent":[2,3]},"source":""}]],
  "origins":{"ann#1":1,"bor#1":2,"cai#1":3,"dun#1":4},
  "removed":{},"last_names":[],"next_id":8},
"facts":[[5,{"revised":2}],[6,{"revised":2}]],
"questions":[[{"kind":"recall","facts":[5]},{"revised":1}],
  [{"kind":"recall","facts":[6]},{"revised":1}]],
"reopened":[[{"year_of":{"birth":1}},{"kind":"recall","facts":[5]}],
  [{"parent_of":3},{"kind":"recall","facts":[6]}]],
"shown":[[{"year_of":{"birth":1}},{"current":[],"lapsed":["unrecorded"],"beside":[]}],
  [{"parent_of":3},
    {"current":[{"person":1}],"lapsed":[],"beside":[[{"person":1},[{"person":2}]]]}]],
"focus":[],"missed_changes":[]}
