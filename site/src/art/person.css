.person { stroke: var(--ink); stroke-width: 3; stroke-linecap: round; stroke-linejoin: round }
.skin { fill: var(--skin) }
.hair { fill: var(--hair) }
.coat { fill: var(--coat) }
.collar { fill: #fffdf6 }
.cheek { fill: #e2573d; opacity: 0.22; stroke: none }
.eye { fill: var(--ink); stroke: none }
.line { fill: none; stroke-width: 2.4 }
.thick { stroke-width: 3.6 }
.tear { fill: #bfe1ff; stroke-width: 1.5 }
.talking { fill: #6d2a2c }

[data-skin="0"] { --skin: #f9d9bf }
[data-skin="1"] { --skin: #eebc95 }
[data-skin="2"] { --skin: #d9a070 }
[data-skin="3"] { --skin: #b87c52 }
[data-skin="4"] { --skin: #96613f }
[data-hair="0"] { --hair: #efece6 }
[data-hair="1"] { --hair: #4a3c3c }
[data-hair="2"] { --hair: #c2602f }
[data-hair="3"] { --hair: #a9a6ad }
[data-hair="4"] { --hair: #7a5238 }
[data-coat="0"] { --coat: #4d7f8f }
[data-coat="1"] { --coat: #b5527a }
[data-coat="2"] { --coat: #d99a34 }
[data-coat="3"] { --coat: #6b8f4e }
[data-coat="4"] { --coat: #7a69b0 }

.nod { transform-origin: 0 60px }
[data-verdict=touched] { transform: rotate(-7deg) }
[data-verdict=puzzled] { transform: rotate(9deg) }
[data-verdict=hurt] { transform: translate(12px, -2px) rotate(6deg) }

@media (prefers-reduced-motion: no-preference) {
  .nod { transition: transform 0.35s }
  .talking { animation: talk 0.17s infinite alternate }
}

@keyframes talk { to { transform: scale(1.1, 0.25) } }
