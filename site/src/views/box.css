.batten { fill: #e6bb78; stroke: #6b4518; stroke-linejoin: round }
.board { fill: #f8dfae; stroke: #a87a3a; stroke-width: .8 }
.arrows { fill: none; stroke: #4a2f10; stroke-width: 2.6; stroke-linejoin: round }
text { fill: #4a2f10; font-size: 12px; font-weight: 800; letter-spacing: .04em; text-anchor: middle; text-transform: uppercase }

.struck { fill: #e5251880; stroke: #e52518; stroke-width: 4; stroke-linecap: round; stroke-linejoin: round }
.parts-2 { stroke-width: 11 }
.parts-3 { stroke-width: 24 }
.hidden { opacity: .55 }
