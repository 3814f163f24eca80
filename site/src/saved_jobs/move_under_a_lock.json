{"job":{"title":"","stock":[{"part":{"code":"P","name":"","quantity":1,"panel":{"length":2000.00,"width":500.00,"thickness":18.00,"material":"Oak","grain":"lengthwise","finished":[],"holes":[]}},"count":3}],"new_parts":[{"code":"A","name":"","quantity":3,"panel":{"length":1200.00,"width":500.00,"thickness":18.00,"material":"Oak","grain":"lengthwise","finished":[],"holes":[]}},{"code":"B","name":"","quantity":2,"panel":{"length":600.00,"width":500.00,"thickness":18.00,"material":"Oak","grain":"lengthwise","finished":[],"holes":[]}},{"code":"C","name":"","quantity":1,"panel":{"length":1400.00,"width":500.00,"thickness":18.00,"material":"Oak","grain":"lengthwise","finished":[],"holes":[]}}],"wardrobes":1,"shop":{"can_flip":false,"clearance":3.00,"can_make_several":true,"kerf":4.00},"overrides":{"all":[{"piece":"P","count":1,"kind":"exact","shares":[],"cuts":0,"is_binding":true,"moves":[],"from_moves":0,"barred":[]},{"piece":"P","part":"A","count":1,"kind":"exact","shares":[{"part":"A","at":{"pose":{"turn":"straight","is_flipped":false},"x":0.00,"y":0.00}},{"part":"B","at":{"pose":{"turn":"straight","is_flipped":false},"x":1204.00,"y":0.00}}],"cuts":2,"is_binding":true,"moves":[],"from_moves":0,"barred":[]},{"piece":"P","part":"A","count":1,"kind":"locked","shares":[],"cuts":0,"is_binding":true,"moves":[{"part":"A","count":1}],"from_moves":0,"barred":[]},{"piece":"P","part":"A","count":1,"kind":"moved","shares":[],"cuts":0,"is_binding":true,"moves":[],"from_moves":0,"barred":["A","B"]},{"piece":"P","part":"C","count":0,"kind":"exact","shares":[],"cuts":0,"is_binding":true,"moves":[],"from_moves":0,"barred":[]}]}}}