// What older versions of the page saved. Players still have these, so don't bring them up to date.

// Doorway No. 1's banner from the first version, which saved no clues.
pub const first_banner =
  `{"id":{"level":"doorway","number":1},"work":{"creases":{"columns":{"length":7,`
    + `"near":2,"far":0},"rows":{"length":5,"near":0,"far":0}},"cuts":[{"column":0,"row":1},`
    + `{"column":1,"row":1},{"column":0,"row":2},{"column":6,"row":3},{"column":0,"row":4},`
    + `{"column":1,"row":4},{"column":4,"row":4},{"column":6,"row":4},{"column":6,"row":0}],`
    + `"keeps":[]}}`

// The same, with only its last snip.
pub const first_banner_with_one_hole =
  `{"id":{"level":"doorway","number":1},"work":{"creases":{"columns":{"length":7,"near":2,"far":0},`
    + `"rows":{"length":5,"near":0,"far":0}},"cuts":[{"column":6,"row":0}],"keeps":[]}}`

// Doorway No. 1, solved with no room for its banner, by a version that didn't list it as unhung.
pub const progress_before_unhung =
  `{"last_played":{"level":"doorway","number":1},"unfinished":[[{"level":"doorway","number":1},`
    + `{"creases":{"columns":{"length":7,"near":2,"far":0},"rows":{"length":5,"near":0,"far":0}},`
    + `"cuts":[{"column":0,"row":1},{"column":1,"row":1},{"column":0,"row":2},{"column":6,"row":3},`
    + `{"column":0,"row":4},{"column":1,"row":4},{"column":4,"row":4},{"column":6,"row":4},`
    + `{"column":6,"row":0}],"keeps":[{"column":5,"row":0}]}]]}`

// The last version without crosses saved these two: Doorway No. 1's banner, and work on Patio
// No. 3.
pub const banners_before_crosses =
  `[{"id":{"level":"doorway","number":1},"work":{"creases":{"columns":{"length":7,`
    + `"near":2,"far":0},"rows":{"length":5,"near":0,"far":0}},"cuts":[{"column":2,"row":4},`
    + `{"column":3,"row":4},{"column":4,"row":4},{"column":6,"row":4},{"column":2,"row":1},`
    + `{"column":3,"row":1},{"column":3,"row":2},{"column":6,"row":0},{"column":6,"row":3}],`
    + `"keeps":[]},"clues":{"width":7,"height":5,"column_creases":1,"row_creases":0,"counts":[`
    + `{"line":{"axis":"columns","place":0},"holes":3},{"line":{"axis":"columns","place":1},"holes":2},`
    + `{"line":{"axis":"columns","place":2},"holes":2},{"line":{"axis":"columns","place":3},"holes":3},`
    + `{"line":{"axis":"columns","place":4},"holes":1},{"line":{"axis":"columns","place":5},"holes":0},`
    + `{"line":{"axis":"columns","place":6},"holes":3},{"line":{"axis":"rows","place":1},"holes":4},`
    + `{"line":{"axis":"rows","place":2},"holes":2},{"line":{"axis":"rows","place":4},"holes":6}]}}]`

pub const progress_before_crosses =
  `{"last_played":{"level":"patio","number":3},"unfinished":[[{"level":"patio",`
    + `"number":3},{"creases":{"columns":{"length":9,"near":3,"far":0},"rows":{"length":7,"near":0,`
    + `"far":0}},"cuts":[{"column":0,"row":0}],"keeps":[{"column":8,"row":1}]}]],"unhung":[]}`

// Work in that version's form, on a strip of seven cells with one crease and one snip.
pub const work_before_crosses =
  `{"creases":{"columns":{"length":7,"near":2,"far":0},"rows":{"length":1,"near":0,"far":0}},`
    + `"cuts":[{"column":0,"row":0}],"keeps":[]}`
