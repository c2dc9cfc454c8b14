{"works":[[{"serving":"snack","number":3},{"cuts":[{"first":{"x":2,"y":1},"second":{"x":2,"y":2}},{"first":{"x":2,"y":1},"second":{"x":3,"y":1}}],"sketch":{"cutter":{"squares":[{"x":0,"y":0},{"x":0,"y":-1},{"x":-1,"y":1}],"cherry":{"x":-1,"y":1}},"gaps":[{"x":0,"y":-2},{"x":0,"y":-3}]},"stamps":[[{"x":2,"y":1},"flipped_left"],[{"x":5,"y":1},"upright"],[{"x":6,"y":1},"flipped"]]}],[{"serving":"nibble","number":1},{"cuts":[],"sketch":{"cutter":{"squares":[{"x":0,"y":0},{"x":0,"y":-1},{"x":-1,"y":1},{"x":0,"y":1}],"cherry":{"x":0,"y":-1}},"gaps":[]},"stamps":[[{"x":1,"y":2},"right"],[{"x":2,"y":0},"flipped_right"],[{"x":4,"y":2},"flipped_left"],[{"x":3,"y":1},"flipped_left"]]}]],"jar":[[{"serving":"nibble","number":1},{"squares":[{"x":0,"y":0},{"x":0,"y":1},{"x":0,"y":-1},{"x":-1,"y":1}],"cherry":{"x":0,"y":-1}}]],"last_played":{"serving":"snack","number":3}}
