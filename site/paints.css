/* The illustrations' paint box. A color class paints a shape or a whole group, and `line` strokes
   it in that color in place of filling it. */
.art { display: block; width: 100%; height: auto; fill: currentColor; stroke-width: 3; stroke-linecap: round; stroke-linejoin: round }
.art .line { fill: none; stroke: currentColor }
.art .soft { stroke: currentColor }
.art text { font-family: var(--serif); font-weight: 700; text-anchor: middle }

.ink { color: #2d2a3e }
.white { color: #fffdf8 }
.cream { color: #fbefd5 }
.sand { color: #eed7a4 }
.wood { color: #c98f5a }
.brown { color: #855a3c }
.coral { color: #e8604a }
.red { color: #c23b35 }
.pink { color: #f29bb0 }
.blush { color: #f9d9cd }
.peach { color: #f9c593 }
.gold { color: #f4b93e }
.mint { color: #cde6cf }
.grass { color: #a3cd86 }
.leaf { color: #63a768 }
.pine { color: #2f7560 }
.teal { color: #3a9fa0 }
.sky { color: #cbe5f0 }
.water { color: #82bfdc }
.blue { color: #3f6fa3 }
.navy { color: #2f3d68 }
.night { color: #424b80 }
.lilac { color: #dbd0ea }
.plum { color: #85619f }
.fog { color: #d8dadf }
.gray { color: #a3a7b3 }
.slate { color: #6d7488 }
.shade { color: #2d2a3e22 }

/* People take their skin and hair from the nearest coloring around them. */
.skin { color: var(--skin, #d9a074) }
.hair { color: var(--hair, #4a2e25) }
.coloring-fair { --skin: #f8d3b6; --hair: #c9622f }
.coloring-golden { --skin: #efc497; --hair: #26232f }
.coloring-tan { --skin: #d9a074; --hair: #4a2e25 }
.coloring-deep { --skin: #a06a47; --hair: #231c22 }
